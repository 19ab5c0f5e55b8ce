# The twelve cranial nerves, by what they carry.
@extra nerve the

Cranial nerves
  Sensory
    Olfactory
    Optic
    Vestibulocochlear | auditory | acoustic
  Motor
    Eye movement
      Oculomotor
      Trochlear
      Abducens | abducent
    Neck and tongue
      Accessory | spinal accessory
      Hypoglossal
  Mixed
    Trigeminal
    Facial
    Glossopharyngeal
    Vagus | pneumogastric
