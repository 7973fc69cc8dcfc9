import extra/data_table/clipboard_text

const sheet: List<Figure> = [
  Figure { neighborhood_id: 7, name: "Alder", people: 40, is_locked: false },
  Figure { neighborhood_id: 8, name: "Birch", people: 30, is_locked: true },
  Figure { neighborhood_id: 9, name: "12", people: none, is_locked: false },
]

fn paste(text: Str) -> Pasted { Pasted(clipboard_text.read(text), sheet) }

test "blank lines and cells are passed over, and so is a figure that's the same" {
  expect paste("\n 12 \t 0 \t\t\n\t\nALDER\t40\nBirch\tn/a\n")
    == Pasted { changes: [FigureChange { neighborhood_id: 9, was: none, now: 0 }], locked: 1 }
}

test "a row that can't be placed for certain is a problem" {
  (text, problem) = each(
    ("Neighborhood\tPeople", "“Neighborhood” isn't on the map."),
    ("41\tAlder", "“41” isn't on the map."),
    ("Birch\t1\nbirch\t1\nBirch\t2", "Birch is named more than once."),
    ("Alder\t41\t20", "“Alder 41 20” isn't a name and a figure."),
    ("Alder\t41\n12", "“12” isn't a name and a figure."),
    ("\t41", "“41” isn't a name and a figure."),
    ("Alder\t-1", "“-1”, for Alder, isn't a plain whole number of people."),
    ("Alder\t1,200", "“1,200”, for Alder, isn't a plain whole number of people."),
  )
  expect paste(text).problems.keys() == [problem]
}

test "a name is found despite stray spaces, unless it has a twin" {
  expect paste("Al\u{200b}der\u{a0}\t41").changes
    == [FigureChange { neighborhood_id: 7, was: 40, now: 41 }]
  twins = ["Ward 1", "Ward  1"].map(name => Figure { ..sheet[0], neighborhood_id: name.size, name })
  expect Pasted([["Ward 1", "5"]], twins).problems.keys()
    == ["“Ward 1” could be more than one neighborhood."]
}
