import random { Rng }
import ./challenge
import ./cover { Cover }
import ./fit
import ./handles
import ./helpers { closed, points, square }
import ./names { Names }
import ./offer { offer_for }
import ./outline { Outline }
import ./placement { Placement }

fn drag(edit editor: Editor, from: (Int, Int), to: (Int, Int)) {
  editor.point_to(Point(from.0, from.1))
  editor.press()
  editor.point_to(Point(to.0, to.1))
  editor.release()
}

fn tapped(pairs: [(Int, Int)]) -> Editor {
  var editor = Editor(Draft {})
  for pair in pairs { drag(edit editor, pair, pair) }

  editor
}

fn square_after(from: (Int, Int), to: (Int, Int)) -> Outline {
  var editor = Editor(Draft { outline: closed(square) })
  drag(edit editor, from, to)
  editor.draft.outline
}

test "tapping the first pin again closes the outline" {
  expect not tapped(square).draft.outline.band.is_closed
  expect tapped(square + [(4, 4)]).draft.outline == closed(square)
}

test "tapping twice does no more than tapping once" {
  var editor = tapped((square + [(4, 4)]).flat_map(pair => [pair, pair]))
  expect editor.draft.outline == closed(square)
  editor.undo()
  expect editor.draft.outline.band == Band { pins: points(square) }
}

test "an outline can be drawn in strokes" {
  var editor = Editor(Draft {})
  drag(edit editor, (1, 1), (9, 1))
  drag(edit editor, (9, 1), (5, 5))
  drag(edit editor, (5, 5), (1, 1))
  expect editor.draft.outline == closed([(1, 1), (9, 1), (5, 5)])
}

test "a pin moves, or merges with the neighbor that it's dropped on" {
  expect square_after((12, 4), (14, 1)) == closed([(4, 4), (14, 1), (12, 12), (4, 12)])
  expect square_after((4, 8), (4, 12)) == closed(square)
  expect square_after((4, 4), (4, 12)) == closed([(12, 4), (12, 12), (4, 12)])
}

test "the first pin of an open outline moves when it's dragged" {
  var editor = tapped(square)
  drag(edit editor, (4, 4), (3, 5))
  expect editor.draft.outline.band == Band { pins: points([(3, 5), (12, 4), (12, 12), (4, 12)]) }
}

test "either end of an open outline merges with the neighbor that it's dropped on" {
  var editor = tapped(square)
  drag(edit editor, (4, 12), (12, 12))
  expect editor.draft.outline.band == Band { pins: points(square[..3]) }
  drag(edit editor, (4, 4), (12, 4))
  expect editor.draft.outline.band == Band { pins: points(square[1..3]) }
}

test "a new pin is pulled from the nearest edge" {
  expect square_after((4, 8), (1, 8)) == closed(square + [(1, 8)])
  expect square_after((16, 3), (16, 3)) == closed([(4, 4), (12, 4), (16, 3), (12, 12), (4, 12)])
}

test "a move that would touch or cross is refused" {
  expect square_after((4, 8), (12, 8)) == closed(square)
  expect square_after((4, 4), (15, 8)) == closed(square)
  expect square_after((4, 4), (12, 12)) == closed(square)
}

test "taking out a pin is refused if the shortcut would cross" {
  notched = [(0, 0), (8, 0), (8, 8), (6, 2), (0, 8)]
  var editor = Editor(Draft { outline: closed(notched) })
  drag(edit editor, (8, 0), (8, 0))
  editor.remove_selected()
  expect editor.draft.outline == closed(notched)
    and editor.mode is :stretching(pins)
    and pins.refused is not none
}

test "a triangle that loses a pin falls open" {
  var editor = tapped([(1, 1), (9, 1), (5, 5), (1, 1)])
  editor.remove_selected()
  expect editor.draft.outline.band == Band { pins: points([(9, 1), (5, 5)]) }
}

type Small = Int where 0 <= it <= 3

type Step =
  | tap(Small, Small)
  | point(Small, Small)
  | press
  | release
  | toggle
  | remove
  | clear
  | undo
  | redo

fn take_step(edit editor: Editor, step: Step) {
  match step {
    :tap(x, y) => drag(edit editor, (x, y), (x, y))
    :point(x, y) => editor.point_to(Point(x, y))
    :press => editor.press()
    :release => editor.release()
    :toggle => editor.toggle()
    :remove => editor.remove_selected()
    :clear => editor.clear()
    :undo => editor.undo()
    :redo => editor.redo()
  }
}

test "in any order of steps, each change can be undone" (steps: List<Step>) {
  var editor = Editor(Draft { outline: closed([(0, 0), (3, 0), (3, 3), (0, 3)]) })
  for step in steps {
    before = editor.draft.outline
    take_step(edit editor, step)
    expect (editor.preview().pins.size - editor.draft.outline.band.pins.size).abs() <= 2
    if editor.mode is :stretching(pins) and pins.selected is some(pin) {
      expect editor.draft.outline.band.pins.has(pin)
    }

    if step != :undo and editor.draft.outline != before {
      var undone = copy editor
      undone.undo()
      expect undone.draft.outline == before
    }
  }
}

fn shown_in(editor: Editor) -> List<Placement> { editor.draft.placements() else [] }

fn act_as_author(edit editor: Editor, edit rng: Rng) {
  dots = editor.draft.outline.band.pins + shown_in(editor).flat_map(handles.dots_of)
  anywhere = Point(2 * rng.between(1, 7), 2 * rng.between(1, 7))
  editor.point_to(
    if dots.is_empty() or rng.chance(0.5) { anywhere } else { dots[rng.below(dots.size)] }
  )
  match rng.below(42) {
    0..=3 =>
      editor.choose(ClueTool.all.get(rng.below(5)).map(tool => Tool.clues(tool)) else :outline)
    4..=6 => editor.grow(rng.between(-7, 7))
    7 => editor.remove_selected()
    8 => editor.undo()
    9 => editor.redo()
    10 => editor.put_back()
    11 if rng.chance(0.2) => editor.remove_all_clues()
    12 if rng.chance(0.2) => editor.scatter_again()
    13 if rng.chance(0.1) => editor.clear()
    14..=19 => editor.press()
    20..=25 => editor.release()
    26..=27 => editor.resize_all()
    else => editor.toggle()
  }
}

test "whatever an author does, Undo takes it back, and any link opens the plate that's shown" {
  set_time_limit(120s)
  var rng = random.new(1), links = Set<Text>()
  for _ in 0..150 {
    var editor = Editor(Draft { outline: closed(square), seed: rng.below(1000) })
    editor.choose(:clues(:select))
    for _ in 0..80 {
      before = copy editor
      act_as_author(edit editor, edit rng)
      shown = shown_in(editor)
      if editor.mode is :arranging(clues) {
        expect clues.placements == shown
        if clues.selected is some(placed) { expect shown.has(placed) }
        if clues.refused is not none { expect editor.draft == before.draft }
      }

      if editor.draft == before.draft { continue }
      var undone = copy editor, redone = copy editor
      undone.undo()
      redone.redo()
      expect before.draft == undone.draft or before.draft == redone.draft

      :link(plate) = offer_for(editor.draft, Names("Look", "A window")) else continue
      opened = challenge.find(plate.id) else panic("the link opens nothing")
      expect (opened.title, opened.phantom) == ("Look", "A window")
      expect opened.puzzle.clues.size == shown.size
      for placed in shown {
        expect opened.puzzle.clues.has(fit.cut(placed, Cover(editor.draft.outline)))
      }

      expect opened.puzzle.score(editor.draft.outline) == opened.puzzle.par()
      links.add(plate.id)
    }
  }

  expect links.size > 200
}
