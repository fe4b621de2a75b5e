// Which creature is on each sticker, and what each page is called.
import ../rules/stickers { Page, Sticker }
import ./creatures/attic
import ./creatures/hedgerow
import ./creatures/lunchbox
import ./creatures/night_sky
import ./creatures/rock_pool
import ./drawing { Creature }

const page_titles: List<Text> = ["Rock Pool", "Hedgerow", "Attic", "Lunchbox", "Night Sky"]

const creatures: List<Creature> = rock_pool.creatures
  + hedgerow.creatures
  + attic.creatures
  + lunchbox.creatures
  + night_sky.creatures

pub fn creature(sticker: Sticker) -> read Creature { creatures[sticker] }

pub fn name(sticker: Sticker) -> Str { creatures[sticker].name }

pub fn page_title(page: Page) -> Str { page_titles[page] }

expect creatures.size == stickers.sticker_count and page_titles.size == stickers.page_count
expect Set.of(creatures.map(it => it.name)).size == creatures.size
