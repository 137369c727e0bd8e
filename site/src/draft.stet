// The puzzle that's being made in the workshop, kept in the browser.
import json { Json }
import storage
import extra/undo
import ./rules/ladybugs { Ladybug, Leaf }
import ./rules/layout { Layout, Paper }
import ./rules/puzzles { Puzzle }

// A layout's code, and the name as it's typed.
data Draft { code: Text = Layout(:three).code(), name: Text = "" }
Draft is Json

// After another tab's change, an Undo here would erase it.
live saved = storage.slot("draft", Draft {}, on.outside_change: forget_changes())

var history = undo.History<Draft>.new(max_steps: Size.max_items())

// A run of typing is one change.
var is_typing = false

pub live layout = Layout.read(@saved.value.code) else Layout(:three)
pub live name = @saved.value.name
pub live can_undo = @history.can_undo()

pub fn save(draft: Draft) { @saved.set(draft) }

fn change_to(next: Layout, next_name: Str) {
  if next == @layout and next_name == @name { return }
  @history.record(@saved.value)
  @is_typing = false
  save(Draft { code: next.code(), name: next_name })
}

pub fn take_back() {
  var earlier = copy @saved.value
  @is_typing = false
  if @history.undo(edit earlier) { save(earlier) }
}

fn forget_changes() {
  @history.clear()
  @is_typing = false
}

pub fn start_blank(paper: Paper) { change_to(Layout(paper), "") }

pub fn start_from(puzzle: Puzzle) { change_to(puzzle.layout(), puzzle.title) }

pub fn rename(typed: Str) {
  if typed == @name { return }
  if @is_typing { save(Draft { ..@saved.value, name: typed }) } else { change_to(@layout, typed) }
  @is_typing = true
}

// This goes by coming to the field and not by leaving it, since a field that's removed isn't told.
pub fn start_new_run() { @is_typing = false }

pub fn seat(ladybug: Ladybug, triangle: Int) {
  var next = copy @layout
  next.seat(ladybug, triangle)
  change_to(next, @name)
}

pub fn remove(ladybug: Ladybug) {
  var next = copy @layout
  next.remove(ladybug)
  change_to(next, @name)
}

// Adds this leaf, or takes it off if it's already there.
pub fn toggle(leaf: Leaf) {
  var next = copy @layout
  if next.owner_of(leaf.panel) == leaf.ladybug {
    next.remove_leaf(leaf.panel)
  } else {
    next.add_leaf(leaf)
  }

  change_to(next, @name)
}
