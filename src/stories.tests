// Stories as their file has them, and a player who follows README.md's rules. Neither uses the
// program's own rules, and a quest's fields are never merged with its option's.
import format { Flat }
import json { Json }
import ./quest_file { QuestFile }
import ./quests { Book, Mark, Step }

pub data Fields {
  after: List<Text> = [],
  after_any: List<Text> = [],
  excludes: List<Text> = [],
  holds: Map<Text, Int> = Map(),
  spends: Map<Text, Int> = Map(),
  gives: Map<Text, Int> = Map(),
  min_reputation: Map<Text, Int> = Map(),
  max_reputation: Map<Text, Int> = Map(),
  reputation: Map<Text, Int> = Map(),
}

pub data OptionEntry { id: Text, fields: Flat<Fields> }

pub data Entry { id: Text, options: List<OptionEntry>, fields: Flat<Fields> }

pub data Story is Json { quests: List<Entry> }

pub fn Story.file(self) -> Text { json.encode(self) }

pub fn Story.book(self) -> Book { json.decode_strict<QuestFile>(@file()).to_book() }

// One way to play a quest. With no option, `name` is the same as `quest`.
pub data Way { quest: Text, name: Text, fields: List<Fields> }

pub fn Way.step(self) -> Step { Mark.parse(@name) else panic("a drawn name is a mark") }

pub fn Entry.ways(self) -> List<Way> {
  if @options.is_empty() {
    return [Way { quest: @id, name: @id, fields: [@fields.value] }]
  }

  @options.map(option => {
    Way { quest: @id, name: "{@id}:{option.id}", fields: [@fields.value, option.fields.value] }
  })
}

pub fn Story.ways(self) -> List<Way> { @quests.flat_map(entry => entry.ways()) }

// Whether `step` plays the quest of `former` another way, or can't share a history with it.
pub fn Story.displaces(self, step: Step, former: Step) -> Bool {
  step != former
    and (step.quest == former.quest or @excludes(step, former) or @excludes(former, step))
}

fn Story.excludes(self, step: Step, other: Step) -> Bool {
  entry = @quests.first_where(each => each.id == step.quest) else return false
  own = entry.options.filter(option => step.option is some(name) and option.id == name)
  names = entry.fields.value.excludes + own.flat_map(option => option.fields.value.excludes)
  names.has("{other.quest}") or names.has("{other}")
}

// The player after the longest beginning of the history that's legal, and how long that is.
pub fn Story.play(self, history: [Step]) -> (Player, Size) {
  ways = @ways()
  var player = Player {}
  for at, step in history {
    way = ways.first_where(each => each.step() == step) else return (player, at)
    if not player.may_play(way) { return (player, at) }
    player.play(way)
  }

  (player, history.size)
}

pub data Player {
  done: List<Text> = [],  // Each way that was played, and its quest.
  excluded: List<Text> = [],
  items: Map<Text, Int> = Map(),
  reputation: Map<Text, Int> = Map(),
}

pub fn Player.count(self, item: Str) -> Int { @items.get(item) else 0 }

pub fn Player.standing(self, faction: Str) -> Int { @reputation.get(faction) else 0 }

pub fn Player.may_play(self, way: Way) -> Bool {
  if @done.has(way.quest) or @excluded.has(way.quest) or @excluded.has(way.name) { return false }
  way.fields.all(fields => {
    fields.after.all(name => @done.has(name))
      and (fields.after_any.is_empty() or fields.after_any.any(name => @done.has(name)))
      and not fields.excludes.any(name => @done.has(name))
      and fields.holds.all((item, count) => @count(item) >= count)
      and fields.spends.all((item, _) => @count(item) >= way.cost(item))
      and fields.min_reputation.all((faction, least) => @standing(faction) >= least)
      and fields.max_reputation.all((faction, most) => @standing(faction) <= most)
  })
}

fn Way.cost(self, item: Str) -> Int { @fields.sum(fields => fields.spends.get(item) else 0) }

pub fn Player.play(edit self, way: Way) {
  @done.extend([way.quest, way.name])
  for fields in way.fields {
    @excluded.extend(fields.excludes)
    for item, count in fields.spends { @items[item] = @count(item) - count }
    for item, count in fields.gives { @items[item] = @count(item) + count }
    for faction, change in fields.reputation { @reputation[faction] = @standing(faction) + change }
  }
}
