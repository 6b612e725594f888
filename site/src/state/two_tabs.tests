// Checks two tabs against a plain model of what each shows and saves. The model shares no code with
// the archive or with a case's file.
import random { Rng }
import test_tabs { BrowserTab, css, open_tab, wait }
import ../playing { cell, postmark, rule_in_book, take_notes, unsaved_warning }
import ../rules/entries { Entry }
import ../rules/notation { stop }
import ../rules/note { Jotting }
import ../rules/town { Office, Seal }
import ./archive { saved_file }

with test_tabs

// The tabs work on junior-1 and junior-2, where they only choose these rules' seals, and shortlist
// these ministries at slip 1, stop 5. The first ministry is right in the first case, and the second
// in the second.
const blanks: List<Text> = ["Ar", "Br"]
const right_seals: [[Seal; 2]; 2] = [[:blue, :blue], [:red, :blue]]
const suspects: [Office; 2] = [:anchors, :etiquette]

type Seals = [Seal?; 2]
type Listed = [Bool; 2]

// The rules and the notes that a hint was asked about.
type Asked { seals: Seals, listed: Listed }

type Work {
  seals: Seals = [none, none],
  listed: Listed = [false, false],
  hints: Int = 0,
  hinted_at: Asked? = none,
}

// What one tab has yet to save. A part that's none is as it was saved, and `hints` is how many
// more.
type UnsavedWork {
  seals: Seals? = none,
  listed: Listed? = none,
  hints: Int = 0,
  hinted_at: Asked? = none,
}

fn Asked.is_about_notes(self, case: Int) -> Bool {
  [0, 1].all(blank => @seals[blank] is none or @seals[blank] == right_seals[case][blank])
    and @listed[1 - case]
    and not @listed[case]
}

fn Asked.is_free_after(self, last: Asked?, case: Int) -> Bool {
  last == self or (last?.seals == @seals and not @is_about_notes(case))
}

type TabModel { open: Int = 0, unsaved: [UnsavedWork; 2] = [UnsavedWork {}; 2] }

type BrowserModel {
  saved: [Work; 2] = [Work {}; 2],
  tabs: [TabModel; 2] = [TabModel {}; 2],
  is_full: Bool = false,
}

fn BrowserModel.seen_in(self, who: Int, case: Int) -> Work {
  own = @tabs[who].unsaved[case]
  Work {
    seals: own.seals else @saved[case].seals,
    listed: own.listed else @saved[case].listed,
    hints: @saved[case].hints + own.hints,
    hinted_at: if own.hinted_at is none { @saved[case].hinted_at } else { own.hinted_at },
  }
}

// If there's room, a move saves all of its tab's work, and the other tab hears of that.
fn BrowserModel.save(edit self, who: Int) {
  if @is_full { return }
  for case in 0..2 {
    (before, after) = (@saved[case], @seen_in(who, case))
    @saved[case] = after
    @tabs[who].unsaved[case] = UnsavedWork {}
    @tabs[1 - who].unsaved[case].hear_of_save(before, after, case)
  }
}

// The other tab has changed the saved work. Its rules replace these if they're new, as do its
// notes.
fn UnsavedWork.hear_of_save(edit self, before: Work, after: Work, case: Int) {
  if after.seals != before.seals { @seals = none }
  if after.listed != before.listed { @listed = none }
  if after.hints > before.hints { @hear_of_hint(after, case) }
}

fn UnsavedWork.hear_of_hint(edit self, saved: Work, case: Int) {
  own = @hinted_at else return

  // A hint that both tabs have just counted is counted once.
  if saved.hinted_at is some(theirs)
      and theirs.is_free_after(own, case)
      and own.is_free_after(theirs, case) {
    @hints -= 1
  }

  // Only one hint is remembered. It's theirs, unless just this tab's fits the work that now stands.
  standing = Asked { seals: @seals else saved.seals, listed: @listed else saved.listed }
  if own.seals != standing.seals or saved.hinted_at == standing { @hinted_at = none }
}

type Step =
  | reseal(blank: Int, seal: Seal)
  | shortlist(suspect: Int)
  | ask(button: Text)
  | fill_or_empty_storage
  | switch_case
  | reload

// Reloading is rare, since it loses the unsaved work.
fn draw_step(edit rng: Rng) -> Step {
  match rng.below(26) {
    0..=7 => :reseal(rng.below(2), Seal.all[rng.below(2)])
    8..=10 => :ask("Hint")
    // A slip's hint is counted as Hint's is. These rules never stamp slip 2.
    11..=12 => :ask("Hint for slip 2")
    13..=16 => :fill_or_empty_storage
    17..=18 => :switch_case
    19..=24 => :shortlist(rng.below(2))
    else => :reload
  }
}

// Takes the step in one of the tabs, and in the model.
fn BrowserModel.play(edit self, who: Int, step: Step, tabs: [BrowserTab]) {
  (tab, case) = (tabs[who], @tabs[who].open)
  var work = @seen_in(who, case)
  match step {
    :reseal(blank, seal) => {
      tab.click(cell(blanks[blank]))
      tab.click("Reseal in {seal.name}")
      work.seals[blank] = if work.seals[blank] == seal { none } else { seal }
      @tabs[who].unsaved[case].seals = work.seals
      @save(who)
    }
    :shortlist(suspect) => {
      take_notes(tab, "1.5={suspects[suspect].initial}")
      work.listed[suspect] = not work.listed[suspect]
      @tabs[who].unsaved[case].listed = work.listed
      @save(who)
    }
    :ask(button) => {
      tab.click(button)
      tab.click("Dismiss the hint")
      asked = Asked { seals: work.seals, listed: work.listed }
      if not asked.is_free_after(work.hinted_at, case) {
        @tabs[who].unsaved[case].hints += 1
        @tabs[who].unsaved[case].hinted_at = asked
      }

      @save(who)
    }
    :fill_or_empty_storage => {
      @is_full = not @is_full
      for either in tabs { either.set_storage_full(@is_full) }
    }
    :switch_case => {
      tab.click(css("#docket"))
      tab.click(css(".folder:nth-child({2 - case})"))
      @tabs[who].open = 1 - case
    }
    :reload => {
      tab.reload()
      @tabs[who] = TabModel { open: case }
    }
  }
}

fn seals_shown(tab: BrowserTab) -> Seals {
  shown = blanks.map(word => {
    Seal.all.first_where(seal => rule_in_book(tab, word).ends_with("somewhere under {seal.name}"))
  })

  [shown[0], shown[1]]
}

fn seals_in(entries: [Entry]) -> Seals {
  seals = blanks.map(word => entries.first_where(entry => entry.stop == stop(word))?.rule.seal)
  [seals[0], seals[1]]
}

fn listed_shown(tab: BrowserTab) -> Listed {
  label = tab.name_of(postmark("1.5"))
  [label.contains(suspects[0].title), label.contains(suspects[1].title)]
}

fn listed_in(notes: [Jotting]) -> Listed {
  offices = notes.flat_map(jotting => jotting.note.offices)
  [offices.has(suspects[0]), offices.has(suspects[1])]
}

fn work_saved(tab: BrowserTab, case: Int) -> Work {
  file = saved_file(tab, "junior-{case + 1}")
  Work {
    seals: seals_in(file.entries),
    listed: listed_in(file.jottings),
    hints: file.hints_taken,
    hinted_at: file.hinted_at.map(entries => Asked {
      seals: seals_in(entries),
      listed: listed_in(file.hinted_jottings),
    }),
  }
}

test "two tabs show and save what a plain model does, as storage fills up and empties" {
  set_time_limit(2m)
  tabs = [open_tab("/?case=junior-1"), open_tab("/?case=junior-1")]
  var model = BrowserModel {}, rng = random.new(each(1..=4))
  for _ in 0..130 {
    mover = rng.below(2)
    model.play(mover, draw_step(edit rng), tabs)
    wait(1s)
    for case in 0..2 { expect work_saved(tabs[0], case) == model.saved[case] }

    for who, tab in tabs {
      work = model.seen_in(who, model.tabs[who].open)
      expect seals_shown(tab) == work.seals and listed_shown(tab) == work.listed

      // A tab warns whenever a reload would lose something, and that can't be dismissed.
      expect not tab.is_visible("Dismiss")
      if [0, 1].any(case => model.seen_in(who, case) != model.saved[case]) {
        expect tab.is_visible(unsaved_warning)
      } else if model.tabs[who].unsaved.all(own => own == UnsavedWork {}) {
        expect not tab.is_visible(unsaved_warning)
      }
    }
  }
}
