import ./births { Births }
import ./fixtures { id, pilot, trial }
import ./settings { Treatment }

test "the spreadsheet has a line for each cell, and leaves blank what wasn't seen" {
  var experiment = pilot()
  experiment.remove_family(1)
  experiment.remove_family(2)
  experiment.set_note(id("3"), "B3, top")
  experiment.set_note(id("3a"), "=big")
  expect spreadsheet(experiment).lines()[1..] == [
    `3,3,,Drug,0,,divided,20,,,"B3, top"`,
    // A note that could run as a formula is marked, and the writer then quotes its whole row.
    `"3a","3","3","Drug","1","20","divided","70","50","1500.000","'=big"`,
    "3aa,3,3a,Drug,2,70,died,90,,,",
    "3ab,3,3a,Drug,2,70,died,100,,,",
    "3b,3,3,Drug,1,20,divided,80,60,1800.000,",
    "3ba,3,3b,Drug,2,80,unfinished,,,,",
    "3bb,3,3b,Drug,2,80,reached the end,100,,,",
  ]
}

test "the fates are in the treatments' order, and their names are written as for the cells" {
  var experiment = trial()
  treatments = [Treatment { id: 1, name: "5 µM, late" }, Treatment { id: 0, name: "+EGF" }]
  experiment.change_settings(Settings { ..experiment.settings, treatments })
  all = fates.by_treatment(experiment, Births { from: 20, up_to: 40 })
  expect fates_spreadsheet(all, experiment.settings.film).lines()[1..] == [
    `"5 µM, late",60,1800.000,3,1,0,0.3333,0.0000`,
    `"'+EGF","30","900.000","1","0","1","0.0000","1.0000"`,
  ]
}
