type Offset = Int where 0 <= it < 3
type Scale = small | at_the_limit | huge
type Step = improve(Offset, Scale, u8) | expand(Offset)

fn effort_of(scale: Scale, amount: u8) -> Size {
  match scale {
    :small => amount
    :at_the_limit => too_large - 2 + amount % 5
    :huge => (1 << 50) + amount
  }
}

test "efforts of any size agree with a plain list" (steps: List<Step>) {
  var table = Efforts.new(3), model = [unreachable; 3], expanded = [false; 3]
  for step in steps {
    match step {
      :improve(offset, scale, amount) => {
        effort = effort_of(scale, amount)
        expect table.improve(offset, effort) == (effort < model[offset])
        model[offset] = min(model[offset], effort)
      }
      :expand(offset) => expect table.mark_expanded(offset) == replace(edit expanded[offset], true)
    }

    for offset in 0..3 { expect table.get(offset) == model[offset] }
    reached = model.filter(effort => effort != unreachable)
    expect table.survey(0, 3) == Survey { reached: reached.size, greatest: reached.max() else 0 }
  }
}
