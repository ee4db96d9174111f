// Headings and items for the tests to share.
import ./playlist { Item, Marks }
import ./timecode { Ms }

pub const header: Str = "kind,title,file,length,intro_end,outro_start,fade_start,load\n"
pub const timed_header: Str = header.replace("\n", ",start_at\n")
pub const filler_header: Str = header.replace("\n", ",start_at,min_play\n")

pub fn song(length: Ms, intro_end: Ms, outro_start: Ms, fade_start: Ms, load: Ms = 0) -> Item {
  kind: playlist.Kind = :song(Marks { intro_end, outro_start, fade_start })
  Item { kind, title: "Song", audio: "song.flac", length, load, line: 0 }
}

pub fn link(length: Ms, load: Ms = 0) -> Item {
  Item { kind: :link, title: "Link", audio: "link.wav", length, load, line: 0 }
}

pub fn pinned(start: Ms, item: Item) -> Item { Item { ..item, timing: :pinned(start) } }

pub fn filler(min_play: Ms, item: Item) -> Item { Item { ..item, timing: :filler(min_play) } }

// Generated items are nearly always pinned too early to make a night, or have a stray filler.
pub fn ordinary(items: [Item]) -> List<Item> {
  items.map(item => Item { ..item, timing: :ordinary })
}
