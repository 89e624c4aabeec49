// The part of a job's form that says who braided each section.
import editing { Draft }
import ../../share/head { Braider, Section, Zone }
import ../../src/jobs { Details }
import ./head_map { HeadMap, Patch, tone_of }

// The usual ways to share a head, named for the apprentice's part.
table Split | label: Str {
  left      | "The left"
  right     | "The right"
  front     | "The front"
  back      | "The back"
}

table braider_in(split: Split, zone: Zone) -> Braider {
  :left  | :front_left or :left_side or :left_nape => :apprentice
  :right | :front_right or :right_side or :right_nape => :apprentice
  :front | :front_left or :front_right             => :apprentice
  :back  | :left_nape or :right_nape               => :apprentice
  _      | _                                       => :senior
}

table after_a_tap(braider: Braider) -> Braider {
  :nobody     => :apprentice
  :apprentice => :senior
  :senior     => :nobody
}

pub view SectionPicker(edit job: Draft<Details>) {
  live sections = @job.sections.filter_map(section => section.value())

  fn give(zone: Zone, braider: Braider) { @job.sections[Int(zone)].braider.set(braider) }

  <div class="card beside-head">
    <HeadMap
      patches={@sections.map(patch_for)}
      is_pickable={true}
      on.pick={give(value, after_a_tap(@sections[Int(value)].braider))}
    />
    <fieldset name="sections" class="stack">
      <hgroup><h2>"Who braided each section?"</h2><p>"Tap the head, or use the list."</p></hgroup>
      <div class="row">
        <span class="muted">"The apprentice took"</span>
        for split in Split.all {
          <button
            type="button"
            class="small"
            on.click={for zone in Zone.all { give(zone, braider_in(split, zone)) }}
          >
            {split.label}
          </button>
        }
      </div>
      <div class="choice-rows">
        for i, section in @sections {
          <div class="choice-row" role="radiogroup" aria-label={section.zone.label}>
            <span>{section.zone.label}</span>
            for braider in Braider.all {
              <label class="choice by-{braider.name}">
                <input
                  type="radio"
                  name="braider-{section.zone.name}"
                  aria-label="{section.zone.label}: {braider.label}"
                  value={braider}
                  checked={edit @job.sections[i].braider}
                />
                {braider.label}
              </label>
            }
          </div>
        }
      </div>
    </fieldset>
  </div>
}

fn patch_for(section: Section) -> Patch {
  Section { zone, braider } = section
  initial = if braider is :nobody { "" } else { braider.label.first_bytes(1) }
  Patch { zone, tone: tone_of(braider), description: braider.label, text: initial }
}
