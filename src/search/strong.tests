import random
import ../search { dealt, few_likely }

test "strong cards have the likeliest gifts through the center, wherever the list has them" {
  var rng = random.new(1)
  chances = few_likely(40, 4, 9000, 0).reversed()
  for card in for_everyone(dealt(40, 30), chances, edit rng).cards {
    expect card.gifts[10..14].sorted() == [36, 37, 38, 39]
  }
}
