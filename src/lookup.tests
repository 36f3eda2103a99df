import ./plan { Step }

fn split_under_new_level() -> List<Stage> {
  [
    [Step.make_folder("A – F"), :make_folder("G – Ö"), :make_folder("G – Ö/G – J")],
    [:move_scans("G – L", "G – Ö/G – J", ["Guðrún"])],
    [:move_folder("G – L", "G – Ö/K – L"), :move_folder("A", "A – F/A")],
  ]
}

expect possible_folders("G – Ö/G – J", split_under_new_level()) == ["G – Ö/G – J", "G – L"]
expect possible_folders("G – Ö/K – L", split_under_new_level()) == ["G – Ö/K – L", "G – L"]

// A label that merely begins like another isn't inside it.
expect earlier_paths("A – F/Ab", split_under_new_level()) == ["A – F/Ab"]
