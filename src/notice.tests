import ./examples { Step }

test "every sentence is kept, and no name is left out that would fit" (
  lengths: [List<Step>; 3],
  room: u8,
) {
  listings = lengths.filter(list => not list.is_empty()).map(list => Listing {
    start: "Start",
    names: list.map(length => "n".repeat(1 + length * length)),
  })

  text = fitted("Done.", listings, tried => tried.size <= room)
  sentences = text.split_text(" Start").list()[1..].map(sentence => Text(sentence))
  expect text.starts_with("Done.") and sentences.size == listings.size

  counts = sentences.map(sentence => Size(sentence.count(" n")))
  expect text.size <= room or counts.all(count => count == 0)
  for at, listing in listings {
    for count in counts[at] + 1..=listing.names.size {
      var more = copy counts
      more[at] = count
      expect written("Done.", listings, more).size > room
    }
  }
}

test "neither a long list nor a long name takes the room of the others" {
  listings = [
    Listing { start: "A", names: List.filled(50, "a") },
    Listing { start: "B", names: ["b".repeat(100)], tally: " (1 in all)" },
    Listing { start: "C", names: List.filled(50, "c") },
  ]
  expect fitted("Done.", listings, tried => tried.size <= 68)
    == "Done. A: a, a, a and 47 more. B (1 in all). C: c, c, c and 47 more."
}
