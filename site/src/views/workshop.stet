// Where a puzzle is made.
import icons { Icon }
import widgets/dialog
import ../draft
import ../games
import ../play
import ../rules/ladybugs { Ladybug, Leaf }
import ../rules/layout { LeafRefusal, Paper, max_leaves }
import ../rules/puzzles { puzzles }
import ../rules/recipe { Recipe, default_name, max_name_length, name_from }
import ../rules/strip { Panel }
import ../rules/verdict { Reach, Verdict, judge }
import ./art { Emblem }
import ./workbench { Workbench }

// What a tap on a panel puts there.
type Tool = ladybug | leaf

pub view Workshop(on.close) {
  var chosen = Ladybug.ruby
  var tool = Tool.ladybug
  var refusal = ""

  // These follow the draft in the same turn that changes it, so they can't be stale.
  live verdict = judge(draft.layout)
  live reach = Reach(draft.layout)
  live name = name_from(draft.name)

  task forget_refusal {
    restart on draft.layout, @chosen, @tool

    @refusal = ""
  }

  fn pick(panel: Panel) {
    if @tool == :ladybug { return draft.seat(@chosen, panel.triangle) }
    draft.toggle(Leaf { ladybug: @chosen, panel }) catch why { @refusal = reason(why, @chosen) }
  }

  fn play_it() {
    recipe = Recipe { layout: draft.layout, name: @name else return }
    if games.add_homemade(recipe) { on.close() }
  }

  <dialog.Dialog class="workshop" aria-label="Make your own" on.close={on.close()}>
    <header>
      <h2>"Make your own"</h2>
      <button on.click={on.close()}>"Close"</button>
    </header>
    <Beginnings/>
    <div class="toolbox">
      <div class="cast" role="group" aria-label="Ladybugs">
        for ladybug in Ladybug.all {
          <Choice ladybug={ladybug} is_chosen={ladybug == @chosen} on.choose={@chosen = ladybug}/>
        }
      </div>
      <div class="implements">
        <div class="segmented" role="group" aria-label="What a tap puts down">
          <button id="put-her" aria-pressed={@tool == :ladybug} on.click={@tool = :ladybug}>
            "Put {@chosen.title}"
          </button>
          <button aria-pressed={@tool == :leaf} on.click={@tool = :leaf}>"Put a leaf"</button>
        </div>
        <button
          aria-label="Remove {@chosen.title}"
          disabled={draft.layout.seat_of(@chosen) is none}
          on.click={
            draft.remove(@chosen)
            Window.focus("put-her")
          }
        >
          "Remove her"
        </button>
      </div>
    </div>
    <p id="bench-keys" class="note">
      match @tool {
        :ladybug => "Tap either side of a triangle to put {@chosen.title} there."
        :leaf => "Tap a panel to give {@chosen.title} a leaf there, or to take hers off."
      }
      " F is a front, and B is a back."
      <span class="wide-only">" The arrow keys and Enter work too."</span>
    </p>
    <Workbench
      key={draft.layout.paper}
      layout={draft.layout}
      reach={@reach}
      chosen={@chosen}
      on.pick={pick(value)}
    />
    <Findings reach={@reach} chosen={@chosen}/>
    <label class="naming">
      "Name"
      <input
        aria-invalid={@name is none}
        aria-describedby="refusal"
        placeholder={default_name}
        autocomplete="off"
        value={draft.name}
        on.input={draft.rename(value)}
        on.focus={draft.start_new_run()}
      />
    </label>
    <footer>
      <p id="refusal" role="alert">
        if @refusal != "" { <span>{@refusal}</span> }
        if @name is none {
          <span>"A name can have at most {max_name_length} characters."</span>
        }
      </p>
      <p id="judgment" role="status" class.playable={@verdict is :par(_)}>{wording(@verdict)}</p>
      <button disabled={not draft.can_undo} on.click={draft.take_back()}>
        <Icon name={icons.undo_2}/>"Undo"
      </button>
      <button class="gold" disabled={@verdict is not :par(_) or @name is none} on.click={play_it()}>
        "Play it"
      </button>
    </footer>
  </dialog.Dialog>
}

fn wording(verdict: Verdict) -> Text {
  match verdict {
    :empty => "Add a ladybug"
    :gathered => "Already gathered"
    :impossible => "Can’t be gathered"
    :par(moves) => "Par {moves}"
  }
}

fn reason(refusal: LeafRefusal, ladybug: Ladybug) -> Text {
  match refusal {
    :no_ladybug => "Put {ladybug.title} on a triangle before giving her a leaf."
    :too_many => "{ladybug.title} can have at most {max_leaves} leaves. Take one off first."
  }
}

view Beginnings() {
  <div class="beginnings">
    <select aria-label="Paper" value={draft.layout.paper} on.change={draft.start_blank(value)}>
      for paper in Paper.all {
        <option value={paper.name}>{paper.title} {users_of(paper)}</option>
      }
    </select>
    <button on.click={draft.start_blank(draft.layout.paper)}>"Start blank"</button>
    <button class="copy" on.click={draft.start_from(play.game.puzzle)}>
      "Copy “{play.game.puzzle.title}”"
    </button>
  </div>
}

// Which of the twelve are on this paper, as in " (puzzles 1, 2)".
fn users_of(paper: Paper) -> Text {
  var numbers = List<Text>()
  for index, puzzle in puzzles {
    if puzzle.design == paper.design() { numbers.push("{index + 1}") }
  }

  " ({if numbers.size == 1 { "puzzle" } else { "puzzles" }} {numbers.join(", ")})"
}

view Choice(ladybug: Ladybug, is_chosen: Bool, on.choose) {
  <button
    aria-label={ladybug.title}
    aria-describedby="has-{ladybug.name}"
    aria-pressed={is_chosen}
    on.click={on.choose()}
  >
    <Emblem ladybug={ladybug}/>
    <b>{ladybug.title}</b>
    <small id="has-{ladybug.name}">
      match draft.layout.seat_of(ladybug) {
        some(
          triangle
        ) => "on {triangle + 1}, {draft.layout.leaf_count(ladybug).with_noun("leaf", "leaves")}"
        none => "not placed"
      }
    </small>
  </button>
}

// The highlights and the idle leaves, in words.
view Findings(reach: Reach, chosen: Ladybug) {
  live met = reach.panels_of(chosen).map(panel => panel.name())
  live idle = draft.layout.leaves().filter(leaf => reach.is_idle(leaf))

  <div class="findings note">
    if not @met.is_empty() {
      <p id="met">"{chosen.title} can be pressed against the panels in gold: {@met.join(", ")}."</p>
    }
    if not @idle.is_empty() {
      <p id="idle">
        "Idle leaves, which never carry anyone: "
        {@idle.map(leaf => "{leaf.ladybug.title}’s on {leaf.panel.name()}").join(", ")}
        "."
      </p>
    }
  </div>
}
