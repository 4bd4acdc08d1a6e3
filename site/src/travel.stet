// Going from reef to reef. The page's address names the reef, so it can be shared or gone back to.
import locale
import router
import storage
import ./destination { ChapterNumber, Destination, Seed }
import ./help { Help }
import ./invent { Depth }
import ./logbook { Badges, Logbook, Stars }

live saved = storage.slot("logbook", Logbook {})
pub live logbook = @saved.value

live saved_badges = storage.slot("badges", Badges {})
pub live badges = @saved_badges.value

pub live addressed = Destination.parse(router.query("reef") else "")

// With no reef in the address, the player picks up the voyage, or else gets today's reef.
pub fn starting_point() -> Destination {
  @addressed else (@logbook.first_unfinished() else today())
}

pub fn today() -> Destination {
  :daily(locale.local_date(Clock.now()) else panic("it's some date"))
}

pub fn somewhere_new(depth: Depth) -> Destination {
  :uncharted(depth, Seed.of(Random.below(100_000)) else panic("it's in range"))
}

pub fn after(destination: Destination) -> Destination {
  match destination {
    :chapter(number) => if ChapterNumber.of(number + 1) is some(next) {
      :chapter(next)
    } else {
      somewhere_new(:deep)
    }
    :daily(_) => somewhere_new(:deep)
    :uncharted(depth, _) => somewhere_new(depth)
  }
}

pub fn go_to(destination: Destination) { router.push("?reef={destination.code()}") }

pub fn record(destination: Destination, stars: Stars, help: Help) {
  code = destination.code()
  @saved.change(it => it.record(code, stars))
  @saved_badges.change(it => it.record(code, stars, help))
}
