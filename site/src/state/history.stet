// Undo and Redo. Each function changes the open case's file, and leaves its caller to save that.
import extra/undo { History }
import ../rules/case_file { CaseFile }
import ../rules/entries { Entry }
import ../rules/grade { Docket }
import ../rules/note { Jotting }
import ./address
import ./desk

// The part of a file that Undo covers.
pub data Writing { entries: List<Entry> = [], jottings: List<Jotting> = [] }

fn Writing.of(file: CaseFile) -> Writing {
  Writing { entries: file.entries, jottings: file.jottings }
}

live writing = Writing.of(desk.file)

// The steps, and the case and the writing that they lead up to, whether or not that could be saved.
var steps = History<Writing>.new()
var steps_lead_to: (Docket, Writing)? = none

pub live can_undo = @steps.can_undo()
pub live can_redo = @steps.can_redo()

// Makes the change as one step, or as none if it changes nothing.
pub fn record(edit file: CaseFile, make_change: fn(edit Writing)) {
  take_step(edit file, draft => @steps.change(edit draft, make_change))
}

pub fn step_back(edit file: CaseFile) { take_step(edit file, draft => @steps.undo(edit draft)) }

pub fn step_forward(edit file: CaseFile) { take_step(edit file, draft => @steps.redo(edit draft)) }

fn take_step(edit file: CaseFile, step: fn(edit Writing)) {
  forget_stale_steps()
  var draft = Writing.of(file)
  step(edit draft)
  @steps_lead_to = (address.docket, draft)
  file.entries = draft.entries
  file.jottings = draft.jottings
}

task watch_writing {
  restart on address.docket, @writing

  forget_stale_steps()
}

// Undo must never put back another case's writing, or erase what another tab has written.
fn forget_stale_steps() {
  if @steps_lead_to != (address.docket, @writing) { @steps.clear() }
}
