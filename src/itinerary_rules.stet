// What a confirmed connection is, and a lemma for proving that it stays whole.
part of itineraries

spec fn is_seat(flights: [Flight], entry: Size, traveler: Size) -> Bool {
  is_active(flights, entry, traveler) and flights[entry].status() == :confirmed
}

// Two of the traveler's confirmed flights connect, and none of their others leaves between them.
spec fn is_confirmed_connection(
  flights: [Flight],
  traveler: Size,
  limits: Limits,
  first: Size,
  next: Size,
) -> Bool {
  is_seat(flights, first, traveler)
    and is_seat(flights, next, traveler)
    and connects(flights[first], flights[next], limits)
    and every other: Size {
      if is_seat(flights, other, traveler) {
        not (leaves_before(flights, first, other) and leaves_before(flights, other, next))
      }
    }
}

spec fn are_neighbors(entries: [Size], first: Size, next: Size) -> Bool {
  entries.has(first) and every at, entry in entries {
    if entry == first { entries.get(at + 1) == next }
  }
}

proof fn neighbors_in_order(flights: [Flight], entries: [Size], first: Size, next: Size) {
  require is_in_order(flights, entries), entries.has(first), entries.has(next)
  require leaves_before(flights, first, next)
  require every entry in entries {
    not (leaves_before(flights, first, entry) and leaves_before(flights, entry, next))
  }

  claim are_neighbors(entries, first, next)
}
