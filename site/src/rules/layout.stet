// A layout, and the conditions that every layout meets however it was edited or loaded.
import json { Json }
import ./block { Block, Options, Section, allows }
import ./frame { page_columns }

pub type Layout {
  pub readonly section: Section,
  pub readonly is_spread: Bool,
  pub readonly blocks: List<Block>,
}
  claim every block in @blocks { misfit(block, @section, @is_spread) is none }
  claim are_apart(@blocks)
  claim has_required(@blocks, @section)

pub Layout is Json

pub table Refusal | message: Str {
  not_allowed     | "That block doesn't go in this layout."
  off_page        | "That would go off the page."
  too_small       | "That block can't be any smaller."
  across_fold     | "Only the calendar can cross the fold."
  no_room         | "There's no room for that. Shrink or remove another block first."
  second_page     | "Move the dates onto the first page, or choose a one-page template."
  required        | "The calendar and the seven days have to stay, since they carry the dates."
}

pub fn columns(is_spread: Bool) -> Int {
  if is_spread { 2 * page_columns } else { page_columns }
}

// Returns why a block couldn't go in such a layout, even if it were alone there.
pub fn misfit(block: Block, section: Section, is_spread: Bool) -> Refusal? {
  frame = block.frame
  if not allows(section, block.kind) { return :not_allowed }
  if frame.right > columns(is_spread) { return :off_page }
  if frame.width() < block.kind.min_width_in(section) { return :too_small }
  if frame.height() < block.kind.min_height { return :too_small }
  if frame.crosses_fold() and block.kind != :calendar { return :across_fold }
  none
}

fn are_apart(blocks: [Block]) -> Bool {
  every later in 0..blocks.size {
    every earlier in 0..later { not blocks[earlier].frame.overlaps(blocks[later].frame) }
  }
}

fn has_required(blocks: [Block], section: Section) -> Bool {
  match section {
    :monthly => blocks.count(block => block.kind == :calendar) == 1
    :weekly => every place in 0..7 { blocks.count(block => block.kind == :day(place)) == 1 }
    :daily => true
  }
}

// Every edit ends here, so the code that moves blocks about needs no proof of its own.
pub fn Layout.of(section: Section, is_spread: Bool, take blocks: List<Block>) -> Layout {
  // It refuses only what would break a rule, and changes nothing that it accepts.
  spec all_fit = every block in (old blocks) { misfit(block, section, is_spread) is none }
  claim succeeds == (all_fit and are_apart(old blocks) and has_required(old blocks, section))
  claim if succeeds {
    result.section == section and result.is_spread == is_spread and result.blocks == old blocks
  }

  for block in blocks {
    if misfit(block, section, is_spread) is some(refusal) { fail refusal }
  }

  if not are_apart(blocks) { fail Refusal.no_room }
  if not has_required(blocks, section) { fail Refusal.required }
  Layout { section, is_spread, blocks }
}

pub fn Layout.with_blocks(self, take blocks: List<Block>) -> Layout {
  Layout.of(@section, @is_spread, blocks)
}

pub fn Layout.without(self, index: Size) -> Layout {
  @with_blocks(@blocks[..index] + @blocks[index + 1..])
}

// Going back to one page drops the blocks on the second.
pub fn Layout.with_spread(self, is_spread: Bool) -> Layout {
  edge = columns(is_spread)
  if @blocks.any(block => block.kind.is_required() and block.frame.right > edge) {
    fail Refusal.second_page
  }

  Layout.of(@section, is_spread, @blocks.filter(block => block.frame.right <= edge))
}

// The seven days share their options, so that one choice changes the whole week.
pub fn Layout.with_options(self, index: Size, options: Options) -> Layout {
  is_day = @blocks[index].kind is :day(_)
  var blocks = @blocks
  for i, edit block in blocks {
    if i == index or is_day and block.kind is :day(_) { block.options = options }
  }

  @with_blocks(blocks)
}
