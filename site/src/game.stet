// The game that's being played, which is saved in the browser after every move.
import random { Rng }
import storage
import ./evidence { Parents }
import ./family { Name }
import ./genes { Gene }
import ./household { Household }
import ./looks { Look }
import ./odds { Mark, Reading }
import ./plan { Plan }
import ./wishes { Wish }

var first_game = first_household()

// In any other area, a browser that's killed can lose a minute of moves.
live save = storage.slot("household", @first_game, area: :unsent)

// Where earlier versions of the page kept the game. It's only ever read.
live old_save = storage.slot("household", @first_game)

pub live is_save_unreadable =
  @save.is_unreadable or (@save.found is none and @old_save.is_unreadable)

pub live house = @save.value
pub live record = @house.family()
pub live album = @record.album()
pub live goal_plan: Plan? = Plan(@house, try @house.goal)

live all_readings = Gene.all.map(gene => @record.readings(gene))

live record_before_litter = @record.first(@house.kittens().first() else 0)
live readings_before_litter = Gene.all.map(gene => @record_before_litter.readings(gene))

pub fn readings(gene: Gene) -> List<Reading> { @all_readings[Int(gene)] }

pub fn reading(id: Size, gene: Gene) -> Reading { @all_readings[Int(gene)][id] }

// What the chart said before this season's litter, if the litter has changed that.
pub fn earlier_mark(id: Size, gene: Gene) -> Mark? {
  earlier = (try @readings_before_litter[Int(gene)].get(id)).mark()
  if earlier == reading(id, gene).mark() { none } else { earlier }
}

// The parents who weren't known to carry a gene until this kitten showed it.
pub fn given_away_by(kitten: Size, gene: Gene) -> List<Size> {
  @record.parents_of(kitten).filter(parent => reading(parent, gene).finding == :from_kitten(kitten))
}

fn fresh_seed() -> Int { Random.below(1 << 52) }

fn new_household() -> Household {
  var luck = random.new(fresh_seed())
  Household(edit luck)
}

// It has a name of its own so that the claims can let it off.
fn first_household() -> Household { new_household() }

fn play(move: pure fn(edit Household, edit Rng)) {
  seed = fresh_seed()
  @save.change(it => {
    var luck = random.new(seed)
    move(edit it, edit luck)
  })
}

// Brings over an old save, if there is one. A new game is saved at once too, or a reload before the
// first move would bring different cats and wishes.
task save_first_game {
  if @save.found is none and not @is_save_unreadable { @save.set(@old_save.value) }
}

pub fn start_over() { @save.set(new_household()) }

pub fn pair(parents: Parents) { play((it, luck) => it.pair(parents, edit luck)) }

pub fn rest() { play((it, luck) => it.rest(edit luck)) }

pub fn meet_kitten() { play((it, luck) => it.meet_kitten(edit luck)) }

pub fn find_home(id: Size) { play((it, luck) => it.find_home(id, edit luck)) }

pub fn keep(id: Size) { play((it, _) => it.keep(id)) }

pub fn grant(wish: Wish, id: Size) { play((it, _) => it.grant(wish, id)) }

pub fn take_in_stray() { play((it, _) => it.take_in_stray()) }

pub fn ask_shelter(gene: Gene) { play((it, luck) => it.ask_shelter(gene, edit luck)) }

pub fn rename(id: Size, name: Name) { play((it, _) => it.rename(id, name)) }

pub fn choose_goal(goal: Look?) {
  // Unlike `play`, it draws no luck, so it can't change a kitten or a stray to come.
  claim never uses Random

  @save.change(it => it.choose_goal(goal))
}
