// A list of presets that's ready for any number of streams. All the work that depends on a preset's
// size is done here, once, and the streams share what it makes.

must only panic explicitly

import ./damaged { Damaged }
import ./limits { Limits, default_block_size }
import ./lookup { Table }
import ./preset { Preset }
import ./streamed { fits, preset_with }
import ./words { Words }

// A preset, with what it takes to write and read its words.
pub type Prepared {
  pub readonly preset: Preset,
  pub readonly words: Words,
  pub readonly table: Table,
}
  claim @words.code == @preset.entries and @table.code == @preset.entries

fn Prepared.new(preset: Preset) -> Prepared {
  claim result.preset == preset

  // A preset's words aren't made again for a long block, so they're in the form that suits one.
  entries = preset.entries
  Prepared {
    preset,
    words: Words(entries, max(entries.size, default_block_size)),
    table: Table.of_entries(entries, preset.alphabet_size()),
  }
}

pub type Presets {
  internal readonly prepared: List<Frozen<Prepared>> = [],
  pub readonly list: ProofOnly<List<Preset>> = proof_only([]),
}
  claim @prepared.size == @list.size
    and every i in 0..@list.size { @prepared[i].preset == @list[i] }
  claim have_own_ids(@list)

// An id stands for only one preset, however often that's in the list.
pub spec fn have_own_ids(presets: [Preset]) -> Bool {
  every a in presets {
    every b in presets { a.id != b.id or a == b }
  }
}

// Why a list was refused. Each case has the preset's id.
pub type BadPreset = outside_alphabet(u32) | word_too_long(u32) | same_id(u32)

BadPreset is Shown {
  fn text(self) -> Text {
    match self {
      :outside_alphabet(id) => "preset {id.hex(8)} has a word for a symbol outside the alphabet"
      :word_too_long(id) => "preset {id.hex(8)} has a word that's longer than max_length"
      :same_id(id) => "two different presets have the id {id.hex(8)}"
    }
  }
}

// Prepares a list for streams with these limits. If two presets cost a block the same, an encoder
// takes the earlier.
pub fn Presets.new(presets: [Preset], limits: Limits = Limits {}) -> Presets fails BadPreset {
  claim succeeds
    == (have_own_ids(presets) and every preset in presets { fits(preset.entries, limits) })
  claim if succeeds { result.list == presets }

  var prepared = List<Frozen<Prepared>>()
  for at, preset in presets {
    invariant prepared.size == at and have_own_ids(presets[..at])

    match preset.excess(limits) {
      some(:alphabet_size) => fail :outside_alphabet(preset.id)
      some(:max_length) => fail :word_too_long(preset.id)
      none => {}
    }

    if presets[..at].any(earlier => earlier.id == preset.id and earlier != preset) {
      fail :same_id(preset.id)
    }

    prepared.push(Frozen.of(Prepared(preset)))
  }

  Presets { prepared, list: proof_only(presets) }
}

// The list with no presets, which is what a stream has if it's given none.
pub fn Presets.empty() -> Presets {
  claim result.list == []

  Presets {}
}

// Returns the preset that a block names. The list may have been prepared for looser limits than the
// stream's, so it's refused wherever its description would be.
internal fn Presets.find(self, id: u32, limits: Limits) -> Frozen<Prepared> fails Damaged {
  claim match preset_with(@list, id) {
    none => fails :unknown_preset(named) and named == id
    some(preset) => succeeds == fits(preset.entries, limits)
      and if succeeds { result.preset == preset }
  }

  found = @prepared.first_where(each => each.preset.id == id) else fail :unknown_preset(id)
  match found.preset.excess(limits) {
    some(:alphabet_size) => fail :alphabet_too_large
    some(:max_length) => fail :word_too_long
    none => found
  }
}
