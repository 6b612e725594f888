import random { Rng }
import test_tabs { BrowserTab, css, open_tab, wait }
import ../playing { cell, postmark, rule_in_book, take_notes, unsaved_warning }
import ../rules/entries { Entry }
import ../rules/notation { stop }
import ../rules/note { Jotting }
import ../rules/town { Office, Seal }
import ./archive { saved_file }

with test_tabs

// A model of two tabs that work on junior-1 and junior-2, where they only choose these rules'
// seals, and shortlist these ministries at slip 1, stop 5. The first ministry is right in the first
// case, and the second in the second.
const blanks: List<Text> = ["Ar", "Br"]
const right_seals: [[Seal; 2]; 2] = [[:blue, :blue], [:red, :blue]]
const suspects: [Office; 2] = [:anchors, :etiquette]

type Seals = [Seal?; 2]
type Listed = [Bool; 2]
type Asked { seals: Seals, listed: Listed }

type Work {
  seals: Seals = [none, none],
  listed: Listed = [false, false],
  hints: Int = 0,
  hinted_at: Asked? = none,
}

type UnsavedWork {
  seals: Seals? = none,
  listed: Listed? = none,
  hints: Int = 0,
  hinted_at: Asked? = none,
}

fn Asked.is_about_notes(self, case: Int) -> Bool {
  [0, 1].all(blank => @seals[blank] is none or @seals[blank] == right_seals[case][blank])
    and @listed[1 - case]
    and not @listed[case]
}

fn Asked.is_free_after(self, last: Asked?, case: Int) -> Bool {
  last == self or (last?.seals == @seals and not @is_about_notes(case))
}

type TabModel { open: Int = 0, unsaved: [UnsavedWork; 2] = [UnsavedWork {}; 2] }

type BrowserModel {
  saved: [Work; 2] = [Work {}; 2],
  tabs: [TabModel; 2] = [TabModel {}; 2],
  is_full: Bool = false,
}

fn BrowserModel.seen_in(self, who: Int, case: Int) -> Work {
  own = @tabs[who].unsaved[case]
  Work {
    seals: own.seals else @saved[case].seals,
    listed: own.listed else @saved[case].listed,
    hints: @saved[case].hints + own.hints,
    hinted_at: if own.hinted_at is none { @saved[case].hinted_at } else { own.hinted_at },
  }
}

// If there's room, a move saves all of its tab's work. Different rules replace the other tab's, as
// do different notes, and a hint that both have just counted is counted once.
fn BrowserModel.save(edit self, who: Int) {
  if @is_full { return }
  for case in 0..2 {
    work = @seen_in(who, case)
    edit other = @tabs[1 - who].unsaved[case]
    if work.seals != @saved[case].seals { other.seals = none }
    if work.listed != @saved[case].listed { other.listed = none }
    if work.hints > @saved[case].hints {
      if (work.hinted_at, other.hinted_at) is (some(first), some(second))
          and first.is_free_after(second, case)
          and second.is_free_after(first, case) {
        other.hints -= 1
      }

      standing = Asked { seals: other.seals else work.seals, listed: other.listed else work.listed }
      if other.hinted_at?.seals != standing.seals or work.hinted_at == standing {
        other.hinted_at = none
      }
    }

    @saved[case] = work
    @tabs[who].unsaved[case] = UnsavedWork {}
  }
}

fn BrowserModel.play(edit self, edit rng: Rng, tabs: [BrowserTab]) {
  who = rng.below(2)
  (tab, case) = (tabs[who], @tabs[who].open)
  step = rng.below(26)
  match step {
    0..=7 => {
      (blank, seal) = (rng.below(2), Seal.all[rng.below(2)])
      tab.click(cell(blanks[blank]))
      tab.click("Reseal in {seal.name}")
      var seals = @seen_in(who, case).seals
      seals[blank] = if seals[blank] == seal { none } else { seal }
      @tabs[who].unsaved[case].seals = seals
      @save(who)
    }
    8..=12 => {
      // A slip's hint is counted as Hint's is. These rules never stamp slip 2.
      tab.click(if step <= 10 { "Hint" } else { "Hint for slip 2" })
      tab.click("Dismiss the hint")
      work = @seen_in(who, case)
      asked = Asked { seals: work.seals, listed: work.listed }
      if not asked.is_free_after(work.hinted_at, case) {
        @tabs[who].unsaved[case].hints += 1
        @tabs[who].unsaved[case].hinted_at = asked
      }

      @save(who)
    }
    13..=16 => {
      @is_full = not @is_full
      for either in tabs { either.set_storage_full(@is_full) }
    }
    17..=18 => {
      tab.click(css("#docket"))
      tab.click(css(".folder:nth-child({2 - case})"))
      @tabs[who].open = 1 - case
    }
    19..=24 => {
      suspect = rng.below(2)
      take_notes(tab, "1.5={suspects[suspect].initial}")
      var listed = @seen_in(who, case).listed
      listed[suspect] = not listed[suspect]
      @tabs[who].unsaved[case].listed = listed
      @save(who)
    }
    else => {
      tab.reload()
      @tabs[who] = TabModel { open: case }
    }
  }
}

fn seals_shown(tab: BrowserTab) -> Seals {
  shown = blanks.map(word => {
    Seal.all.first_where(seal => rule_in_book(tab, word).ends_with("somewhere under {seal.name}"))
  })

  [shown[0], shown[1]]
}

fn seals_in(entries: [Entry]) -> Seals {
  seals = blanks.map(word => entries.first_where(entry => entry.stop == stop(word))?.rule.seal)
  [seals[0], seals[1]]
}

fn listed_shown(tab: BrowserTab) -> Listed {
  label = tab.name_of(postmark("1.5"))
  [label.contains(suspects[0].title), label.contains(suspects[1].title)]
}

fn listed_in(notes: [Jotting]) -> Listed {
  offices = notes.flat_map(jotting => jotting.note.offices)
  [offices.has(suspects[0]), offices.has(suspects[1])]
}

fn work_saved(tab: BrowserTab, case: Int) -> Work {
  file = saved_file(tab, "junior-{case + 1}")
  Work {
    seals: seals_in(file.entries),
    listed: listed_in(file.notes),
    hints: file.hints_taken,
    hinted_at: file.hinted_at.map(entries => Asked {
      seals: seals_in(entries),
      listed: listed_in(file.hinted_notes),
    }),
  }
}

test "two tabs show and save what a plain model does, as storage fills up and empties" {
  set_time_limit(2m)
  tabs = [open_tab("/?case=junior-1"), open_tab("/?case=junior-1")]
  var model = BrowserModel {}, rng = random.new(each(1..=4))
  for _ in 0..130 {
    model.play(edit rng, tabs)
    wait(1s)
    for case in 0..2 { expect work_saved(tabs[0], case) == model.saved[case] }

    for who, tab in tabs {
      work = model.seen_in(who, model.tabs[who].open)
      expect seals_shown(tab) == work.seals and listed_shown(tab) == work.listed

      // A tab warns whenever a reload would lose something, and that can't be dismissed.
      expect not tab.is_visible("Dismiss")
      if [0, 1].any(case => model.seen_in(who, case) != model.saved[case]) {
        expect tab.is_visible(unsaved_warning)
      } else if model.tabs[who].unsaved.all(own => own == UnsavedWork {}) {
        expect not tab.is_visible(unsaved_warning)
      }
    }
  }
}
