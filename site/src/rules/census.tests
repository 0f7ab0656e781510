fn sample_fates() -> List<Fate> { fates_of(List.filled_by(300, id => Comma.all[id % 3])) }

test "a filter counts the farms that end with a pear tree and a relative in a spare room" {
  endings = sample_fates().map(fate => story.homestead_after(fate, scenes(fate)))
  seen = endings.count(
    ending => ending.pear_tree == :standing and ending.guests.any(guest => guest.is_family)
  )
  expect 0 < seen < 300
  expect Filter { wishes: [:pear_survived, :room_for_the_left_out] }.count(sample_fates()) == seen
}

test "Rose never takes in someone who inherited" {
  filter = Filter { wishes: [:reading(:after_ann), :rose_took_in(:lee)] }
  expect filter.count(sample_fates()) == 0 and filter.next_after(0, sample_fates()) is none
  expect filter.adding(:reading(:after_mary)).count(sample_fates()) > 0
}

test "the search for the next farm goes round" {
  filter = Filter { wishes: [:reading(:after_ann)] }
  expect filter.next_after(1, sample_fates()) == 4
  expect filter.next_after(298, sample_fates()) == 1
}

test "a second guest replaces the first, and a wish that's toggled twice is gone" {
  filter =
    Filter {}.toggling(:pear_survived).adding(:rose_took_in(:lee)).adding(:rose_took_in(:clerk))
  expect filter.wishes == [:pear_survived, :rose_took_in(:clerk)]
  expect filter.toggling(:pear_survived).wishes == [:rose_took_in(:clerk)]
}
