# The adult human skeleton. A left and a right bone share an entry, so 206 bones make 120 entries.
@extra bone bones left right and of the

Skeleton | bone | bones
  Head | skull
    Cranium | cranial | neurocranium | braincase
      Frontal | os frontale
      Parietal | parietals | os parietale
      Temporal | temporals | os temporale
      Occipital | os occipitale
      Sphenoid | sphenoidal | os sphenoidale
      Ethmoid | ethmoidal | os ethmoidale
    Face | facial | viscerocranium
      Maxilla | maxillae | maxillary | upper jaw
      Zygomatic | zygoma | malar | cheekbone | cheek bone | cheek bones
      Nasal | nasals | os nasale
      Lacrimal | lacrimals | lachrymal
      Palatine | palatines | os palatinum
      Inferior nasal concha | inferior concha | inferior conchae | inferior turbinate
      Vomer
      Mandible | lower jaw | jawbone | jaw bone
    Ear ossicles | ossicle | auditory ossicles | middle ear
      Malleus | hammer
      Incus | anvil
      Stapes | stirrup
    Throat | neck
      Hyoid | lingual bone

  Spine | vertebral column | spinal column | backbone | vertebra | vertebrae | vertebras
    Cervical | neck
      C1 | cervical 1 | atlas
      C2 | cervical 2 | axis
      C{3-7} | cervical {n}
    Thoracic | dorsal
      T{1-12} | thoracic {n} | dorsal {n}
    Lumbar
      L{1-5} | lumbar {n}
    Base
      Sacrum | sacral
      Coccyx | coccygeal | tailbone | tail bone

  Chest | thorax | thoracic cage | rib cage
    Sternum | breastbone | breast bone
    Ribs | rib | costa | costae
      Rib {1-7} | costa {n} | costae {n} | true rib {n}
      Rib {8-10} | costa {n} | costae {n} | false rib {n}
      Rib {11-12} | costa {n} | costae {n} | false rib {n} | floating rib {n}

  Upper limb | upper extremity
    Shoulder | shoulder girdle | pectoral girdle
      Clavicle | clavicles | collarbone | collar bone | collar bones
      Scapula | scapulae | shoulder blade
    Arm | forearm
      Humerus | humeri
      Radius | radii
      Ulna | ulnae
    Hand | hands
      Carpals | carpal | carpus | wrist
        Scaphoid
        Lunate | semilunar
        Triquetrum | triquetral | triangular
        Pisiform
        Trapezium | greater multangular
        Trapezoid | lesser multangular
        Capitate | os magnum
        Hamate | unciform
      Metacarpals | metacarpus | palm
        Metacarpal 1 | thumb metacarpal
        Metacarpal {2-5}
      Fingers | finger | phalanges | phalanx | phalange | digit | digits
        Proximal phalanx 1 | proximal phalanges 1 | thumb proximal phalanx
        Proximal phalanx 2 | proximal phalanges 2 | index proximal phalanx
        Proximal phalanx 3 | proximal phalanges 3 | middle finger proximal phalanx
        Proximal phalanx 4 | proximal phalanges 4 | ring proximal phalanx
        Proximal phalanx 5 | proximal phalanges 5 | little finger proximal phalanx
        Middle phalanx 2 | middle phalanges 2 | intermediate phalanx 2 | intermediate phalanges 2 | index middle phalanx
        Middle phalanx 3 | middle phalanges 3 | intermediate phalanx 3 | intermediate phalanges 3 | middle finger middle phalanx
        Middle phalanx 4 | middle phalanges 4 | intermediate phalanx 4 | intermediate phalanges 4 | ring middle phalanx
        Middle phalanx 5 | middle phalanges 5 | intermediate phalanx 5 | intermediate phalanges 5 | little finger middle phalanx
        Distal phalanx 1 | distal phalanges 1 | thumb distal phalanx
        Distal phalanx 2 | distal phalanges 2 | index distal phalanx
        Distal phalanx 3 | distal phalanges 3 | middle finger distal phalanx
        Distal phalanx 4 | distal phalanges 4 | ring distal phalanx
        Distal phalanx 5 | distal phalanges 5 | little finger distal phalanx

  Lower limb | lower extremity
    Pelvis | pelvic girdle
      Hip bone | hip | pelvis | os coxae | coxal | innominate | pelvic bone | pelvic bones | ilium | ischium | pubis
    Leg
      Femur | femora | thighbone | thigh bone | thigh bones
      Patella | patellae | kneecap | knee cap
      Tibia | tibiae | shinbone | shin bone | shin bones
      Fibula | fibulae | calf bone | calf bones
    Foot | feet
      Tarsals | tarsal | tarsus | ankle
        Talus | astragalus | ankle bone
        Calcaneus | calcaneum | heel bone | heel bones
        Navicular
        Cuboid
        Medial cuneiform | cuneiform 1
        Intermediate cuneiform | middle cuneiform | cuneiform 2
        Lateral cuneiform | cuneiform 3
      Metatarsals | metatarsus
        Metatarsal {1-5}
      Toes | toe | phalanges | phalanx | phalange | digit | digits
        Proximal phalanx 1 | proximal phalanges 1 | big toe proximal phalanx | hallux proximal phalanx
        Proximal phalanx {2-4} | proximal phalanges {n}
        Proximal phalanx 5 | proximal phalanges 5 | little toe proximal phalanx
        Middle phalanx {2-4} | middle phalanges {n} | intermediate phalanx {n} | intermediate phalanges {n}
        Middle phalanx 5 | middle phalanges 5 | intermediate phalanx 5 | intermediate phalanges 5 | little toe middle phalanx
        Distal phalanx 1 | distal phalanges 1 | big toe distal phalanx | hallux distal phalanx
        Distal phalanx {2-4} | distal phalanges {n}
        Distal phalanx 5 | distal phalanges 5 | little toe distal phalanx
