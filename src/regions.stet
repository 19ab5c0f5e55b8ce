// Which words a region gives up to a group inside it. Words have to match exactly.
part of shared_words

// A region gives up a word only if the answer has the whole of the group's name. It keeps the word
// after all if the answer has the rest of its own name, as "rib cage sternum" does.
fn Contest.region_gives_up(self) -> Bool {
  claim if result { @group_name.has_any(@choice) }

  if not (@group_name.has_any(@choice) and @answer.covers(@group_name)) { return false }

  // The entries that are directly in a region have no other group to be given by.
  is_direct = @list.is_entry(@id) and @list.nodes[@id].parent == @outer
  if is_direct and @answer.covers(@outer_name) { return false }

  is_kept =
    @completes_outer_name() and @has_more_of_outer_name((name, other) => name.has_any(other))
  not is_kept
}

fn namesakes_of_region(nodes: [Node], region: NodeId) -> List<NodeId> {
  require region < nodes.size

  groups_with_word_of(nodes, region, (word, meant) => word == meant)
}
