import ./threads { thread_of }

test "warmth adds up the answer that was hoped for, a dodge, and the tone" {
  // This is 1 for the yes and 1 for the ending.
  expect warmth(thread_of(:boss, :monday, [[:sorry, :i_will, :do_it, :kind_regards]])) == 2

  // This is -1 for the dodge, -2 for the opener and -1 for the ending.
  expect warmth(thread_of(:boss, :monday, [[:tiger, :i_will, :circle_back, :i_miss_you]])) == -4
}

test "a plain refusal costs nothing" {
  expect warmth(thread_of(:boss, :monday, [[:sorry, :i_wont, :do_it, :thats_final]])) == 0
}

test "the same words warm the sweetheart and chill the mother" {
  expect warmth(thread_of(:sweetheart, :monday, [[:hey_you, :i_cant, :wait, :gorgeous]])) == 3
  expect warmth(thread_of(:mom, :monday, [[:hey_you, :im_probably, :okay, :gorgeous]])) == -2
}
