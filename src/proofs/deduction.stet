// The counting arguments behind the rules about digits.
part of deduction

spec fn is_group(group: [Letter], board: Board) -> Bool {
  match group {
    [only] => only < board.letter_count
    [first, second] => first < second < board.letter_count
    else => false
  }
}

// However the board is filled in, the group's digits are among those reserved.
spec fn covers(reserved: DigitSet, group: [Letter], board: Board) -> Bool {
  every filling: Filling {
    every letter in group {
      if board.allows(filling) { reserved.has(filling.digit(:letter(letter))) }
    }
  }
}

// The group's letters are different digits, so they use up all that are reserved.
proof fn none_to_spare(reserved: DigitSet, group: [Letter], board: Board) {
  require covers(reserved, group, board), reserved.count() <= group.size
  claim every filling: Filling {
    every other: Letter {
      if board.allows(filling)
          and is_group(group, board)
          and other < board.letter_count
          and not group.has(other) {
        not reserved.has(filling.digit(:letter(other)))
      }
    }
  }
}

proof fn every_digit_is_used(digit: Digit, board: Board) {
  require board.letter_count == 10
  claim every filling: Filling {
    if board.allows(filling) {
      any letter in 0..10 { filling.digit(:letter(letter)) == digit }
    }
  } by {
    spec letters = filling.digits[..10]
    pigeonhole_in_range(letters, each => each, 0, 10)
    prove letters.has(digit)
  }
}
