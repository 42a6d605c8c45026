// Draws random stories, whose quests compete for the same few items and factions.
import format { Flat }
import random { Rng }
import ./quests { Step }
import ./stories { Entry, Fields, OptionEntry, Player, Story, Way }

// Five to eight quests, which may need each other in a circle.
pub fn short_story(edit rng: Rng) -> Story {
  var story = Story { quests: [] }
  for number in 0..5 + rng.below(4) { story.quests.push(bare_entry(edit rng, number)) }
  ways = story.ways()
  for edit entry in story.quests { fill(edit rng, edit entry, ways, Player {}) }
  story
}

// In other stories, options seldom have much in common. Here three or four of them come after the
// same few quests and pay in the same items, and the last quests need nearly all that they can pay.
pub fn crowded_story(edit rng: Rng) -> Story {
  var story = Story { quests: [] }
  for number in 0..7 {
    ways = story.ways()
    var entry = Entry { id: "q{number}", options: [], fields: Flat(Fields {}) }
    var fields = Fields {}
    if number < 3 {
      fields = random_fields(edit rng, ways, Player {})
      fields.excludes.append(random_names(edit rng, ways, rng.below(2)))
    } else if number < 5 {
      for i in 0..3 + rng.below(2) {
        var own = Fields { after: random_names(edit rng, ways.first_items(2), rng.below(2)) }
        own.gives[random_item(edit rng)] = 1 + rng.below(4)
        entry.options.push(OptionEntry { id: "o{i}", fields: Flat(own) })
      }
    } else {
      fields = random_fields(edit rng, ways, Player {})
      fields.after.push("q{3 + rng.below(2)}")
      fields.holds[random_item(edit rng)] = 1 + rng.below(8)
    }

    entry.fields = Flat(fields)
    story.quests.push(entry)
  }

  story
}

// `steps` is one legal way through the story, which plays most of it.
pub data Walkthrough { story: Story, steps: List<Step> }

// Long stories that are drawn blindly get stuck early. So this writes each quest for a player who
// follows along, and often needs all that the player has. The file lists them in any order.
pub fn long_story(edit rng: Rng, size: Int) -> Walkthrough {
  var story = Story { quests: [] }, ways = List<Way>(), played = List<Way>(), player = Player {}
  for number in 0..size {
    var entry = bare_entry(edit rng, number)
    for _ in 0..5 {
      fill(edit rng, edit entry, ways.last_items(12), player)
      if entry.ways().any(way => player.may_play(way)) { break }
    }

    // Most quests carry on from a recent one, and some are the rival of a side that wasn't taken.
    var fields = copy entry.fields.value
    if rng.below(4) > 0 and rng.choice(played.last_items(3)) is some(recent) {
      fields.after.push(recent.quest)
    }

    skipped = ways.last_items(6).filter(way => not player.done.has(way.quest))
    if rng.below(2) == 0 { fields.excludes.append(random_names(edit rng, skipped, 1)) }
    entry.fields = Flat(fields)

    allowed = entry.ways().filter(way => player.may_play(way))
    if rng.below(5) > 0 and rng.choice(allowed) is some(way) {
      player.play(way)
      played.push(way)
    }

    ways.append(entry.ways())
    story.quests.push(entry)
  }

  rng.shuffle(edit story.quests)
  Walkthrough { story, steps: played.map(way => way.step()) }
}

// The story after a patch, which removes a quest or an option, gives a quest options, makes two
// quests rivals, or draws a quest's fields again.
pub fn patched(edit rng: Rng, story: Story) -> Story {
  var quests = copy story.quests
  (at, other) = (rng.below(quests.size), rng.below(quests.size))
  match rng.below(5) {
    0 => _ = quests.remove(at)
    1 => _ = quests[at].options.pop()
    2 => {
      for id in ["new0", "new1"] {
        if quests[at].options.any(option => option.id == id) { continue }
        quests[at].options.push(OptionEntry { id, fields: Flat(Fields {}) })
      }
    }
    3 if at != other => quests[at].fields.value.excludes.push(story.quests[other].id)
    else => fill(edit rng, edit quests[at], story.ways(), Player {})
  }

  names = Story { quests }.ways().flat_map(way => [way.quest, way.name])
  for edit entry in quests {
    keep_names(edit entry.fields.value, names)
    for edit option in entry.options { keep_names(edit option.fields.value, names) }
  }

  Story { quests }
}

fn keep_names(edit fields: Fields, names: [Text]) {
  fields.after.retain(name => names.has(name))
  fields.after_any.retain(name => names.has(name))
  fields.excludes.retain(name => names.has(name))
}

// A third of the quests have options: mostly two, but anything from one to five.
fn bare_entry(edit rng: Rng, number: Int) -> Entry {
  counts = [1, 2, 2, 2, 2, 3, 3, 4, 5]
  count = if rng.below(3) == 0 { counts[rng.below(counts.size)] } else { 0 }
  Entry {
    id: "q{number}",
    options: List.filled_by(count, i => OptionEntry { id: "o{i}", fields: Flat(Fields {}) }),
    fields: Flat(Fields {}),
  }
}

fn fill(edit rng: Rng, edit entry: Entry, ways: [Way], player: Player) {
  id = copy entry.id
  for edit option in entry.options {
    var fields = random_fields(edit rng, ways, player)
    fields.excludes.retain(name => name != id and name != "{id}:{option.id}")
    option.fields = Flat(fields)
  }

  if entry.options.is_empty() or rng.below(2) == 0 {
    var fields = random_fields(edit rng, ways, player)
    fields.excludes.retain(name => name.cut(':').0 != id)
    entry.fields = Flat(fields)
  }
}

// The fields name some of `ways`, and their amounts are close to what `player` has.
fn random_fields(edit rng: Rng, ways: [Way], player: Player) -> Fields {
  var fields = Fields {}
  if rng.below(2) == 0 { fields.gives[random_item(edit rng)] = 1 + rng.below(3) }
  if rng.below(2) == 0 {
    fields.reputation[random_faction(edit rng)] = rng.below(7) - 3
  }

  for _ in 0..rng.below(3) {
    (item, faction) = (random_item(edit rng), random_faction(edit rng))
    match rng.below(9) {
      0 | 1 => fields.after.append(random_names(edit rng, ways, 1))
      2 => fields.after_any.append(random_names(edit rng, ways, 2))
      3 => fields.excludes.append(random_names(edit rng, ways, 1))
      4 => fields.holds[item] = 1 + rng.below(player.count(item) + 3)
      5 | 6 => fields.spends[item] = 1 + rng.below(player.count(item) + 2)
      7 => fields.min_reputation[faction] = player.standing(faction) + rng.below(5) - 1
      else => fields.max_reputation[faction] = player.standing(faction) + rng.below(4) - 2
    }
  }

  fields
}

fn random_item(edit rng: Rng) -> Text {
  if rng.below(5) == 0 { "gem" } else { "coin" }
}

fn random_faction(edit rng: Rng) -> Text {
  if rng.below(5) == 0 { "rebels" } else { "court" }
}

// Each names a way, or just its quest.
fn random_names(edit rng: Rng, ways: [Way], count: Int) -> List<Text> {
  var names = List<Text>()
  for _ in 0..count {
    way = rng.choice(ways) else break
    names.push(if rng.below(2) == 0 { way.name } else { way.quest })
  }

  names
}
