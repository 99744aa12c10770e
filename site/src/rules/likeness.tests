import ./entries { Kind }
import ./helpers { numbered, opened_with, write }

test "one title and price look alike for 14 days if she paid for either, and otherwise for three" {
  kinds: List<Kind> = [:outlay(:clothes), :purchase(:gifts), :income(:refund)]
  for first, first_kind in kinds {
    for second, second_kind in kinds {
      reach = [[14, 14, -1], [14, 3, -1], [-1, -1, 3]][first][second]
      for apart in 0..=16 {
        var diary = opened_with(50.00)
        write(edit diary, 2, "Coat", 9.00, first_kind)
        write(edit diary, 2 + apart, "coat", 9.00, second_kind)
        (one, other) = (numbered(diary, 1), numbered(diary, 2))
        expect are_alike_enough_to_ask(one, other) == (apart <= reach)
        expect are_alike_enough_to_ask(one, Entry { ..other, title: "Hat" })
          == (apart == 0 and first == second)
      }
    }
  }
}
