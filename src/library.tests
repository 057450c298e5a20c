import ./change { row_text }
import ./touch { Touch }

test "each standard method is true, with its published length and first lead head" {
  published = [
    (10, "12345"),
    (40, "13524"),
    (30, "12534"),
    (60, "53412"),
    (12, "123456"),
    (60, "135264"),
    (40, "164523"),
    (60, "142635"),
    (120, "142635"),
    (120, "156342"),
    (70, "1253746"),
    (84, "6347251"),
    (112, "13527486"),
    (224, "15738264"),
    (224, "15738264"),
    (224, "14263857"),
    (126, "125374968"),
    (528, "157392E4T608"),
  ]
  expect standard.size == published.size
  for at, each in standard {
    made = Touch.plain_course(each.notation, each.stage)
    expect made.is_true()
    expect (made.change_count(), row_text(made.rows[made.lead.size]))
      == (published[at].0, Text(published[at].1))
  }
}
