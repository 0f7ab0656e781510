// The filter, and the farms that pass it.
import ../rules/census { Filter, Wish }
import ../rules/guest_search
import ../rules/people { Person }
import ./estate

pub var filter = Filter {}

// What's been typed in the search for Rose's guests.
pub var guest_words = ""

// The guest whom the arrows have moved to in the search's list, and who isn't picked yet.
var guest_at_arrows: Person? = none

pub live passing = estate.fates.map(fate => @filter.passes(fate))
pub live found = @filter.count(estate.fates)

// How many farms there would be if this were asked for too.
pub fn count_with(wish: Wish) -> Int { @filter.count_with(wish, estate.fates) }

pub fn toggle(wish: Wish) { @filter = @filter.toggling(wish) }

// Once the field no longer has a guest's name in it, the filter doesn't ask for that guest.
pub fn type_guest(words: Str) {
  @guest_words = words
  @guest_at_arrows = none
  if @filter.wishes.first_where(wish => wish is :rose_took_in(_)) is some(wish) { toggle(wish) }
}

pub fn move_to_guest(guest: Person?) { @guest_at_arrows = guest }

pub fn pick_guest(guest: Person) {
  @guest_words = guest.called
  @guest_at_arrows = none
  @filter = @filter.adding(:rose_took_in(guest))
}

// For when the field is left. It picks the guest at the arrows. If there's none, words that weren't
// picked become the guest that they mean, or go.
pub fn settle_guest() {
  if @guest_at_arrows is some(guest) { return pick_guest(guest) }
  if @filter.wishes.any(wish => wish is :rose_took_in(_)) { return }
  if guest_search.guest_meant(@guest_words) is some(guest) {
    pick_guest(guest)
  } else {
    @guest_words = ""
  }
}

pub fn clear() {
  @filter = Filter {}
  @guest_words = ""
  @guest_at_arrows = none
}
