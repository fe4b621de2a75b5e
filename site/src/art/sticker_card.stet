// A sticker as it's printed. Its size is the `--sticker` variable of whatever it's inside.
import ../rules/stickers { Sticker, page_of }
import ./catalog
import ./drawing { Creature, Eyes, Face, Mouth }

const mirror = "matrix(-1 0 0 1 100 0)"

pub view StickerCard(sticker: Sticker) {
  <span class="sticker theme-{page_of(sticker)}">
    <CreatureArt sticker={sticker}/>
    <span class="sticker-name">{catalog.name(sticker)}</span>
  </span>
}

// A sticker that's too small for its name. Put it in something that takes the focus, and names it
// in a tooltip.
pub view Thumbnail(sticker: Sticker) {
  name = catalog.name(sticker)

  <span class="sticker thumbnail theme-{page_of(sticker)}" role="img" aria-label={name}>
    <CreatureArt sticker={sticker}/>
  </span>
}

pub view CreatureArt(sticker: Sticker) {
  creature = catalog.creature(sticker)

  <svg class="creature" viewBox="-2 -2 104 104" aria-hidden="true">
    for i, shape in creature.shapes key i {
      fill = color(creature, shape.paint)
      <path d={shape.path} fill={fill}/>
      if shape.is_paired { <path d={shape.path} fill={fill} transform={mirror}/> }
    }
    <FaceArt face={creature.face}/>
  </svg>
}

fn color(creature: Creature, paint: drawing.Paint) -> Literal {
  match paint {
    :coat => creature.coat
    :trim => creature.trim
    :cream => "#fffdf6"
    :ink => "#2d2440"
    :line => "none"
  }
}

view FaceArt(face: Face) {
  <g transform="translate({face.x} {face.y})">
    <MouthArt mouth={face.mouth}/>
    <g transform="translate({-face.spread} 0)"><Eye eyes={face.eyes}/></g>
    <g transform="translate({face.spread} 0) scale(-1 1)"><Eye eyes={face.eyes}/></g>
  </g>
}

// This is the eye on the left, and the other is its mirror image.
view Eye(eyes: Eyes) {
  match eyes {
    :merry => <path d="M-4 2Q0-5 4 2" fill="none"/>
    :sleepy => <path d="M-4-1Q0 4 4-1" fill="none"/>
    :wide | :cross => {
      <circle r="5.5" fill="white" stroke-width="1.6"/>
      <circle class="pupil" cx="0.8" cy="0.4" r="2.9"/>
      if eyes == :cross { <path d="M-6-8L6-4"/> }
    }
  }
}

view MouthArt(mouth: Mouth) {
  match mouth {
    :smile => <path d="M-5 8Q0 14 5 8" fill="none"/>
    :frown => <path d="M-5 13Q0 8 5 13" fill="none"/>
    :gasp => <ellipse class="pupil" cy="13" rx="3.5" ry="4.2"/>
    :teeth => <path d="M-8 8Q0 11 8 8M-4 10v6h8v-6M0 10v6" fill="white" stroke-width="1.8"/>
    :beak => <path d="M-5 6Q0 2 5 6L0 16Z" fill="#ff9f2e" stroke-width="2"/>
    :snout => {
      <ellipse cy="14" rx="13" ry="8" fill="#ffc9c9" stroke-width="2"/>
      <path d="M-5 13v2M5 13v2"/>
    }
    :hidden => {}
  }
}
