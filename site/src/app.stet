import ./art/sticker_card { StickerCard }
import ./rules/stickers

view Page() {
  <main class="light row" style.padding="1rem">
    for sticker in stickers.all_stickers { <StickerCard sticker={sticker}/> }
  </main>
}
