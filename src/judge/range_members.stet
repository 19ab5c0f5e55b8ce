// Judges a range, such as "ribs 1-7", one member at a time.
part of judge

fn is_named_with(list: Chart, entry: NodeId, range: NumberRange) -> Bool {
  ([entry] + list.groups_around(entry)).any(id => {
    list.nodes[id].names.any(name => range.is_part_of(name))
  })
}

// A range earns all of its members or none. It stops at the first that's missing, so the work is
// limited by the size of the list, however large the numbers are.
fn by_range(list: Chart, range: NumberRange) -> Verdict {
  claim result is not :named(_) | :corrected(_)
  claim if result is :range(entries) { are_earned_by(list, range, entries) }

  var entries = List<NodeId>(), is_broad = false
  for at, span in range.spans {
    invariant if not is_broad {
      every entry in entries { list.is_entry(entry) and is_earned_by(list, range, entry) }
    }

    invariant if not is_broad {
      every done in 0..at {
        every number in range.spans[done].first..=range.spans[done].last {
          has_member(list, range, number, entries)
        }
      }
    }

    for number in span.first..=span.last {
      invariant if not is_broad {
        every entry in entries { list.is_entry(entry) and is_earned_by(list, range, entry) }
      }

      invariant if not is_broad {
        every done in 0..at {
          every earlier in range.spans[done].first..=range.spans[done].last {
            has_member(list, range, earlier, entries)
          }
        }
      }

      invariant if not is_broad {
        every earlier in span.first..number { has_member(list, range, earlier, entries) }
      }

      member = range.member(number)
      match by_name(list, member) else by_likeness(list, member) {
        :named(entry) | :corrected(entry) => {
          prove member_earns(list, range, number, entry)
          entries.push(entry)
        }
        :too_broad(candidates) => {
          entries += candidates
          is_broad = true
        }
        :unclear => return :unclear
        else => return :broken_range(member.written)
      }
    }
  }

  if is_broad { :too_broad(Set.of(entries).keys()) } else { :range(entries) }
}
