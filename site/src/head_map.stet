// A drawing of a head from above, as the braider sees it when she stands behind the chair.
import ../../share/head { Braider, Section, Zone }

pub type Tone = apprentice | senior | bare | plain | chosen | weak

// How one section is drawn. `description` is what a screen reader says of it.
pub data Patch {
  key zone: Zone,
  tone: Tone,
  description: Text,
  text: Text = "",
  is_ringed: Bool = false,
}

pub table tone_of(braider: Braider) -> Tone {
  :apprentice => :apprentice
  :senior     => :senior
  :nobody     => :bare
}

// Picking a section here is only a shortcut, so a form has to offer a field for it too.
pub view HeadMap(patches: List<Patch>, is_pickable: Bool = false, on.pick: Zone) {
  live described = patches.map(patch => "{patch.zone.label}: {patch.description}").join(". ")

  <svg
    class="head"
    class.pickable={is_pickable}
    viewBox="-118 -140 236 260"
    role="img"
    aria-label={@described}
  >
    <path class="skin" d="M-15-108Q-7-131 0-131T15-108Z"/>
    <ellipse class="skin" cx="-103" cy="0" rx="9" ry="21"/>
    <ellipse class="skin" cx="103" cy="0" rx="9" ry="21"/>
    <text class="caption" x="20" y="-122">"Face"</text>
    <text class="caption side" x="-117" y="115">"Client's left"</text>
    <text class="caption side" x="117" y="115" text-anchor="end">"Client's right"</text>
    for patch in patches {
      <g
        class="zone tone-{patch.tone.name}"
        data-zone={patch.zone.name}
        role="presentation"
        on.click={on.pick(patch.zone)}
      >
        <Hair zone={patch.zone} is_braided={patch.tone is not :bare}/>
        if not patch.text.is_empty() { <Tag patch={patch}/> }
      </g>
    }
  </svg>
}

// A small head for a row in a list, which shows only who braided what.
pub view MiniHead(sections: List<Section>) {
  <svg class="mini-head" viewBox="-104 -116 208 232" aria-hidden="true">
    for section in sections {
      <g class="tone-{tone_of(section.braider).name}">
        <Hair zone={section.zone} is_braided={false}/>
      </g>
    }
  </svg>
}

// The degrees clockwise from the face to the middle of each section around the crown.
table bearing(zone: Zone) -> Int? {
  :front_right => 30
  :right_side  => 90
  :right_nape  => 150
  :left_nape   => 210
  :left_side   => 270
  :front_left  => 330
  :crown       => none
}

view Hair(zone: Zone, is_braided: Bool) {
  <g transform="scale(1 1.12) rotate({bearing(zone) else 0})">
    if zone is :crown {
      <circle class="hair" r="38"/>
      if is_braided {
        for angle in 0..12 {
          <ellipse
            class="braid"
            rx="9"
            ry="3.4"
            transform="rotate({angle * 30}) translate(0 -27) rotate(35)"
          />
        }
      }
    } else {
      <path class="hair" d="M-50-86.6A100 100 0 0 1 50-86.6L19-32.9A38 38 0 0 0-19-32.9Z"/>
      if is_braided {
        for angle in [-21, -7, 7, 21] {
          <path class="braid" d={cornrow} transform="rotate({angle})"/>
        }
      }
    }
  </g>
}

view Tag(patch: Patch) {
  live angle = bearing(patch.zone) else 0
  live distance = if patch.zone is :crown { 0 } else { 70 }

  // The last two steps undo the first two, which keeps the tag round and upright.
  <g
    class="tag"
    class.ringed={patch.is_ringed}
    transform="scale(1 1.12) rotate({@angle}) translate(0 {-@distance}) rotate({-@angle}) scale(1 0.893)"
  >
    <circle r="15"/>
    <text class.long={patch.text.char_count() > 2}>{patch.text}</text>
  </g>
}

const cornrow = cornrow_path()

// One braid from the crown to the hairline, as strands that lean left and right in turn.
fn cornrow_path() -> Text {
  var path = "", distance = 41.0, side = 1.0
  while distance < 85.0 {
    (across, up) = ((side * distance * 0.09).to_fixed(1), (distance * -0.15).to_fixed(1))
    path.add(
      "M0 -{distance.to_fixed(1)}q0 {up} {across} {up}Q{across} -{distance.to_fixed(1)} 0 -{distance.to_fixed(1)}"
    )
    distance *= 1.06
    side = -side
  }

  path
}
