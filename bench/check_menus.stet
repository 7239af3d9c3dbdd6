// Fits menus that are too long to search without a sharp forecast, at the default budget. It panics
// if one lacks its versions, or takes far longer than another that has the same ones.
import copyfit { Advert, Space, TypeSize, Version, optional, sequence, text }
import ./adverts/dishes {
  advert, chefs_choices, dishes_with_headings_inside, plain_dishes, points, split_dishes,
}

type Trial { versions: List<Version>, time: Duration }

// The best of several rounds counts, so a busy machine matters little.
fn best_five(name: Str, ad: Advert, space: Space, penalty: Int) -> Trial {
  var trial = Trial { versions: [], time: 1h }
  for _ in 0..30 {
    start = Clock.monotonic()
    :found(versions) = ad.fit(space, count: 5) else panic("{name}: the search wasn't finished")
    trial = Trial { versions, time: min(trial.time, Clock.monotonic() - start) }
  }

  Console.print("{name}: {trial.time}")
  penalties = trial.versions.map(version => version.penalty)
  if penalties != List.filled(5, penalty) { panic("{name}: the penalties are {penalties}") }
  trial
}

fn Trial.compare_with(self, usual: Trial, times_as_long: Int) {
  if @versions != usual.versions { panic("the versions differ") }
  if @time > usual.time * times_as_long { panic("it took over {times_as_long} times as long") }
}

fn nested_sizes() {
  space = Space { width: 200, height: 2000 }
  usual = best_five("plain dishes", advert(plain_dishes(40)), space, 198)
  nested = best_five("headings inside", advert(dishes_with_headings_inside(40)), space, 198)
  nested.compare_with(usual, times_as_long: 10)

  _ = best_five(
    "headings in the middle",
    advert(split_dishes(30)),
    Space { ..space, height: 2400 },
    210,
  )
  _ = best_five("three levels", advert(chefs_choices(20)), Space { ..space, height: 1800 }, 156)
}

fn last_resort() {
  space = Space { width: 200, height: 2500 }
  [usual, huge] = [1000, 1_000_000].map(penalty => {
    ad = advert(sequence([plain_dishes(50), optional(text("Free delivery."), penalty)]))
    best_five("a last resort at {penalty}", ad, space, 254)
  }) else panic("there are two")

  huge.compare_with(usual, times_as_long: 10)
}

fn unused_size() {
  (dishes, space) = (plain_dishes(40, units: 1000), Space { width: 200_000, height: 2_000_000 })
  usual = best_five("its own em is 9,000", advert(dishes, points(9, units: 1000)), space, 198)
  tiny = advert(dishes, TypeSize { em: 1, line_height: 1 })
  best_five("its own em is 1", tiny, space, 198).compare_with(usual, times_as_long: 3)
}

fn main() {
  nested_sizes()
  last_resort()
  unused_size()
}
