// What each pass over the outline keeps, in terms of the moves that are still to be made.
part of placing

spec fn pending(moves: [Move], taxon: Taxon) -> Int { moves.count(move => move.taxon == taxon) }

// The named taxa are the same, apart from those whose moves were taken from `moves`.
spec fn gains(after: [Branch], before: [Branch], left: [Move], moves: [Move]) -> Bool {
  every taxon: Taxon {
    pending(left, taxon) <= pending(moves, taxon)
      and (is_placeholder(taxon.name)
        or tally(after, taxon) + pending(left, taxon)
          == tally(before, taxon) + pending(moves, taxon))
  }
}

spec fn stays(taxon: Taxon, moves: [Move]) -> Bool {
  not is_placeholder(taxon.name) and pending(moves, taxon) == 0
}

spec fn relates_alike(after: [Branch], before: [Branch], moves: [Move]) -> Bool {
  every a: Taxon, b: Taxon, c: Taxon {
    if stays(a, moves) and stays(b, moves) and stays(c, moves) {
      are_closer(after, a, b, c) == are_closer(before, a, b, c)
    }
  }
}

// The taxon is nowhere, or is at the top with no members.
spec fn is_bare(branches: [Branch], taxon: Taxon) -> Bool {
  every it in branches {
    tally(it.members, taxon) == 0 and (it.taxon != taxon or it.members.is_empty())
  }
}

spec fn keeps_kin(after: [Branch], before: [Branch]) -> Bool {
  (every word: Text {
    if are_all_called(before, word) { are_all_called(after, word) }
  })
    and (every genus: Taxon {
      if holds_only_kin(before, genus) { holds_only_kin(after, genus) }
    })
}

proof fn keeps_kin_inside(after: Branch, before: Branch) {
  require after.taxon == before.taxon and keeps_kin(after.members, before.members)
  claim keeps_kin([after], [before])

  prove every word: Text {
    if are_all_called([before], word) {
      are_all_called(before.members, word)
        and are_all_called(after.members, word)
        and are_all_called([after], word)
    }
  }

  prove every genus: Taxon {
    if holds_only_kin([before], genus) {
      holds_only_kin(before.members, genus) and holds_only_kin(after.members, genus)
    }
  }

  prove if holds_only_kin([before], before.taxon) {
    are_all_called(before.members, first_word(before.taxon))
      and are_all_called(after.members, first_word(before.taxon))
  }
}
