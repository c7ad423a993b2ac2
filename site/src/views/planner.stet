// Choosing a goal, and the pairs that could have a kitten with that look.
import fields
import extra/data_table { Query }
import ../evidence { Parents }
import ../family { Cat }
import ../focus
import ../game
import ../looks { Look }
import ../plan { Plan }
import ../pointer
import ../words
import ./cat_parts { FaceIcon }

// It isn't a dialog, since one makes the browser restyle the whole chart as it opens and closes. In
// a long game, that alone takes nearly all the time that a move is allowed.
pub view Planner() {
  <section
    class="planner panel"
    aria-label="Plan"
    tabindex="-1"
    on.keydown.escape={focus.close_plan()}
  >
    <header>
      <h2 id="plan-title" tabindex="-1">"The plan"</h2>
      <GoalPicker/>
      <button class="small" aria-label="Close the plan" on.click={focus.close_plan()}>
        "Close"
      </button>
    </header>
    match game.goal_plan {
      none => <p role="status">"Choose a look, and see which pairs could have it."</p>
      some(plan) if plan.rows.is_empty() => <div class="no-pair" role="status">
        <p><b>"No pair here can have this look."</b></p>
        <p>{plan.look.recipe}</p>
      </div>
      some(plan) => <Pairs plan={plan}/>
    }
  </section>
}

view GoalPicker() {
  <div class="goal-picker">
    if game.house.goal is some(look) { <FaceIcon coat={look.example()} seed={Int(look)}/> }
    <select
      id="goal-choice"
      aria-label="Goal"
      value={game.house.goal}
      on.change={game.choose_goal(value)}
    >
      <option value="">"No goal"</option>
      for look in Look.all { <option value={look.name}>{look.label}</option> }
    </select>
    <button
      aria-label="Clear the goal"
      disabled={game.house.goal is none}
      on.click={
        game.choose_goal(none)
        Window.focus("goal-choice")
      }
    >
      "Clear"
    </button>
  </div>
}

// A row of the plan, in words.
data Line { mother: Size, father: Size, each_kitten: Text, litter: Text, notes: List<Text> }
Line is fields.Fields

view Pairs(plan: Plan) {
  live lines = plan.rows.map(row => Line {
    mother: row.parents.mother,
    father: row.parents.father,
    each_kitten: row.outlook.each_kitten.share_label(),
    litter: row.outlook.litter.label(),
    notes: row.notes.map(note => words.note(plan.family, note)),
  })

  // The rows keep the plan's order, and are all on one page.
  live columns = [
    data_table.column("mother", "Mother", cell_class: "card-top", has_data: false),
    data_table.column("father", "Father", cell_class: "card-top", has_data: false),
    data_table.column("each_kitten", "Each kitten", sortable: false, numeric: true),
    data_table.column("litter", "At least one", sortable: false, numeric: true),
    data_table.column("notes", "Notes", sortable: false, cell_class: "wrap"),
    data_table.actions_column("Pair", width: 76),
  ]

  live table = data_table.table(@lines, line => "{line.mother} {line.father}", @columns, Query {
    page_size: @lines.size,
  })

  <p>"The chance of this look in each kitten, and of at least one in the pair’s next litter."</p>
  if game.house.unfinished() is some(obstacle) {
    <p class="notice">{words.obstacle(obstacle, game.house.staying())}</p>
  }
  <data_table.Table table={@table} label="Pairs" class="in-pane">
    view cell(line, field) {
      match field {
        "mother" => <Parent cat={plan.family.cats[line.mother]}/>
        "father" => <Parent cat={plan.family.cats[line.father]}/>
        "each_kitten" => <span class="each-kitten">{line.each_kitten}</span>
        "litter" => <b class="litter">{line.litter}</b>
        "notes" => for i, note in line.notes key i { <small class="note">{note}</small> }
        else => {
          parents = Parents { mother: line.mother, father: line.father }
          <button
            class="small"
            aria-label="Pair {words.couple(plan.family, parents)} now"
            disabled={game.house.obstacle_to(parents) is not none}
            on.click={pair_and_show(parents, event)}
          >
            "Pair"
          </button>
        }
      }
    }
  </data_table.Table>
}

view Parent(cat: Cat) {
  <span class="parent">
    <FaceIcon coat={cat.coat} seed={cat.markings}/>
    <span class="cat-name">{cat.name}</span>
  </span>
}

action pair_and_show(parents: Parents, click: PointerEvent) {
  skip if running

  if not pointer.end_season(click, parents) { return }
  focus.hide_plan()
  await next_draw()
  Window.focus("meet")
}
