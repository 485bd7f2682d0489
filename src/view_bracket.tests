// Drawing the bracket, moving about in it, and swaps, with their locks and byes.

test "sixteen teams fit on a small screen, with the chances of the one at the cursor" {
  screen = screen_after(in_three_groups(16), down)
  for seed in 1..=16 { expect screen.contains("{seed} T{seed} ") }
  expect screen.contains("T16 (16), rated 1250: QF 1.3%")
}

test "a tree with no blank rows still joins the right lines" {
  joints = screen_after(in_three_groups(16), "").lines()[3..12].map(row => {
    after_label = row.cut('%').1 else panic("{row} has no chance")
    Text(after_label.char_list()[1..18].map(char => "{char}").join("").trim())
  })

  expect joints.join("\n") == """
    ───┬───┬───┬───┬─
    ───┘   │   │   │
    ───┬───┘   │   │
    ───┘       │   │
    ───┬───┬───┘   │
    ───┘   │       │
    ───┬───┘       │
    ───┘           │
    ───┬───┬───┬───┘
    """
}

test "the tree narrows, so that a small screen still shows the final" {
  expect screen_after(in_three_groups(each(32, 64, 200)), "").lines()[2].contains(" F ")
}

test "a larger bracket scrolls to the cursor, which stops at the ends" {
  expect screen_after(in_three_groups(64), up).contains("> 1 T1 ")
  expect screen_after(in_three_groups(64), end_key + down).contains(">43 T43 ")
}

test "Page Down and Page Up move eight lines, and stop at the end" {
  expect screen_after(major(none), page_down).contains("Iron Wolves (2), rated")
  expect screen_after(major(none), page_down + page_down).contains("Crit Happens (11), rated")
  expect screen_after(major(none), page_down + page_down + page_up)
    .contains("Pixel Storm (12), rated")
}

test "the selection widens to a branch, and moves by branches" {
  expect screen_after(in_three_groups(8), right + down).contains("Selected: [T4 (4), T5 (5)]")
  expect screen_after(in_three_groups(6), down).contains("Selected: the bye of T1 (1)")
}

test "holding a team shows where it meets another, and what a swap would do" {
  keys = down + " " + down.repeat(6)
  screen = screen_after(in_three_groups(8), keys)
  expect screen.contains("T8 (8) and T6 (6) can first meet in the final.")
  expect screen.contains("If you swap") and screen.contains("Removes T3 v T6")

  // T1's lead in its first match would fall from 350 to 250.
  expect screen.contains("SF  80.8%   -7.4")

  expect layout_after(in_three_groups(8), keys + escape + " ") == "1 8 4 5 2 7 3 6"
  expect layout_after(in_three_groups(8), keys + " ") == "1 6 4 5 2 7 3 8"
  expect screen_after(in_three_groups(8), keys + " ").contains("SF  80.8%   -7.4")
}

test "the whole screen while a swap is previewed" {
  expect screen_after(in_three_groups(6), "l" + down + down + " " + end_key).trim_end() == """
     1 Bracket  2 Chances  3 Meetings  4 Notes             e export  ? keys  q quit
    ╭ Bracket ────────────────────────────────────╮╭ Early meeting 1 of 1 ─────────╮
    │                    Title   QF  SF   F       ││QF T3 v T6, rematch            │
    │ 1 T1         # G1  44.3% ───┐               ││Rematches before SF; top 4     │
    │                             ├───┐           │╰───────────────────────────────╯
    │   bye                    ───┘   │           │╭ If you swap ──────────────────╮
    │                                 ├───┐       ││T4 (4) ↔ T6 (6)                │
    │*4 T4           G1   6.8% ───┐   │   │       ││Removes T3 v T6                │
    │                             ├───┘   │       ││Creates T3 v T4                │
    │ 5 T5           G2   3.5% ───┘       │       ││Team        Reach Chance Change│
    │                                     ├─      ││T5             SF  57.1%  +14.3│
    │ 2 T2           G2  30.9% ───┐       │       ││T6             SF  42.9%  +13.2│
    │                             ├───┐   │       ││T1              F  78.1%   +5.3│
    │   bye                    ───┘   │   │       ││T2              F  60.1%   -2.6│
    │                                 ├───┘       ││T4             SF  42.9%  -14.3│
    │ 3 T3        !  G3  12.8% ───┐   │           ││T3             SF  57.1%  -13.2│
    │                             ├───┘           ││                               │
    │>6 T6        !  G3   1.7% ───┘               ││                               │
    │                                             ││                               │
    ╰─────────────────────────────────────────────╯╰───────────────────────────────╯
     T4 (4) and T6 (6) can first meet in the final. The chance that they do is
     1.2%.

     ↑↓ choose the other side  ←→ branch  Space swap  Esc put back
    """
}

test "a preview counts the early meetings that it would create" {
  expect screen_after(in_three_groups(8), down + down + " " + down + down)
    .contains("Creates 3 early meetings")
}

test "branches are swapped whole, and that can be undone and redone" {
  keys = right + down + " " + end_key + "\r"
  expect layout_after(in_three_groups(8), keys) == "1 8 3 6 2 7 4 5"
  expect layout_after(in_three_groups(8), keys + each("u", "R")) == "1 8 4 5 2 7 3 6"
  expect layout_after(in_three_groups(8), keys + "ur") == "1 8 3 6 2 7 4 5"
}

test "a refused swap says why" {
  expect screen_after(in_three_groups(8), "l " + down + down + " ").contains("T1 (1) is locked.")
  expect screen_after(in_three_groups(6), " " + down.repeat(5) + " ")
    .contains("Two byes can't face each other.")
}

test "a refused reset or lock says why" {
  expect screen_after(in_three_groups(8), "s\rlR").contains("T6 (6) is locked.")
  expect screen_after(in_three_groups(8), right + "l").contains("Narrow the selection to one team")
}

test "only y gives a bye to a lower seed" {
  keys = " " + down + down + " "
  expect screen_after(in_three_groups(6), keys)
    .contains("T4 (4) isn't seeded high enough for a bye")
  expect layout_after(in_three_groups(6), keys + each(" ", "\r", "ny", escape + "y"))
    == "1 - 4 5 2 - 3 6"
  expect layout_after(in_three_groups(6), keys + "y") == "4 - 1 5 2 - 3 6"
}

test "y does nothing until the question is asked" {
  expect layout_after(in_three_groups(6), " " + down + down + "y") == "1 - 4 5 2 - 3 6"
}

test "taking a second top seed's bye needs a second y" {
  keys = " " + down + down + " y " + down + down + " "
  expect screen_after(in_three_groups(6), keys).contains("T2 (2) would lose the bye that it earned")
  expect layout_after(in_three_groups(6), keys) == "4 - 1 5 2 - 3 6"
  expect layout_after(in_three_groups(6), keys + "y") == "4 - 2 5 1 - 3 6"
}
