import ./floor
import ./kitchen { Kitchen }
import ./testing/rounds { careful, work }
import ./things { Tray }

test "every remedy that she could really use is open to the search" {
  chances = find_chances(work(careful))
  kitchen = Kitchen { tray: each(none, some(Tray.red), some(Tray.blue)) }
  for spot in floor.spots {
    for command in [chores.Command.work, :scrub] {
      chore = chores.choose(Kitchen { ..kitchen, spot }, command) catch _ { continue }
      if chore is :remedy(remedy) { expect chances.any(fix => fix.remedy == remedy) }
    }
  }
}

test "if she's going into the storeroom anyway, her chance to change the cloth is inside" {
  worked = work([(:prep, :wipe), (:rack, :wait), (:pass, :wipe)])
  doors = find_chances(worked)
    .filter(fix => fix.remedy is :change_cloth)
    .map(fix => (worked.log.get(fix.before)?.event, fix.door))
  expect doors.has((some(:pulled(:handle(:storeroom))), none))
  expect not doors.has((some(:pulled(:handle(:storeroom))), some(:storeroom)))
  expect doors.has((some(:gripped_cloth), some(:storeroom)))
}
