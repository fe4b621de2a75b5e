// A swap in pictures: what's given, an arrow, and what's got.
import ../art/packet_art { PacketArt }
import ../art/sticker_card { Thumbnail }
import ../rules/stickers { Bundle }
import ./words

pub view Exchange(gives: Bundle, gets: Bundle) {
  <span class="exchange" tabindex="0" data-tip="{words.contents(gives)} for {words.contents(gets)}">
    <BundleArt bundle={gives}/>
    <span class="arrow" role="img" aria-label="for">"→"</span>
    <BundleArt bundle={gets}/>
  </span>
}

view BundleArt(bundle: Bundle) {
  <span class="bundle">
    for i, sticker in bundle.stickers key i { <Thumbnail sticker={sticker}/> }
    for packet in 0..bundle.packets {
      <span class="sealed" role="img" aria-label="A sealed packet"><PacketArt/></span>
    }
  </span>
}
