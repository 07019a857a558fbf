// What the canvas shows in each phase. This reads the state, and hands it to scene/ to be drawn.
import ./century
import ./game
import ./letter
import ./playback
import ./rules/foreman
import ./rules/job { Job }
import ./rules/panel { Panel }
import ./rules/weather { anniversary }
import ./saved
import ./scene/layout { Area }
import ./scene/marks
import ./scene/roofer
import ./scene/scene
import ./scene/shapes { Pen }
import ./scene/water
import ./studio

// Until work starts, the picture shows what the foreman would make.
live example = foreman.carry_out(letter.commission else panic("a roof with no baffles has a cross"))
live draft_example = foreman.carry_out(studio.draft)

// That would give away his baffles, so planning shows the old roof under the player's own.
live old_roof = Job(letter.planning.request.commission.blank_on(letter.planning.roof))

pub fn draw(pen: Pen, seen: Area, seconds: F64) {
  match game.phase {
    :briefing => scene.draw(pen, seen, @example, playback.lapse.day, seconds)
    :planning => draw_planning(pen, seen, seconds)
    :working => draw_work(pen, seen, seconds)
    :unveiled => scene.draw(pen, seen, century.job, playback.lapse.day, seconds)
    :designing => draw_draft(pen, seen, seconds)
  }
}

fn draw_planning(pen: Pen, seen: Area, seconds: F64) {
  roof = letter.planning.roof
  scene.draw(pen, seen, @old_roof, 0, seconds)
  marks.draw_outline(pen, layout.panel_area(roof, letter.cursor))
  for number, wanted in letter.planning.request.commission.design {
    if wanted == :green { continue }
    panel = Panel { water: roof.water[number], wanted }
    marks.draw_plan(pen, layout.panel_area(roof, number), panel, letter.crossed_panels.has(number))
  }

  water.draw_baffles(pen, roof)
}

fn draw_work(pen: Pen, seen: Area, seconds: F64) {
  roof = century.job.commission.roof
  scene.draw(pen, seen, century.job, century.job.today(), seconds)
  if century.job.stop().place.panel is some(panel) {
    marks.draw_outline(pen, layout.panel_area(roof, panel))
  }

  for panel, outlook in century.outlooks {
    area = layout.panel_area(roof, panel)
    marks.draw_outlook(pen, area, century.job.panels[panel], outlook, saved.shows_hints)
  }

  // The stars would otherwise hide them.
  water.draw_baffles(pen, roof)
  if century.strike is some(strike) {
    marks.draw_sparks(pen, layout.panel_area(roof, strike.panel), strike.age)
  }

  roofer.draw_ladder(pen, roof)
  roofer.draw(pen, century.job, century.stride.progress, 1.0 - (century.strike?.age else 1.0))
}

fn draw_draft(pen: Pen, seen: Area, seconds: F64) {
  roof = studio.draft.roof
  scene.draw(pen, seen, @draft_example, anniversary, seconds)

  // The anniversary's dusk hides the streams, but whoever steers them has to see them.
  if roof.takes_baffles() { water.draw_drainage(pen, roof, seconds, 1.0) }
  marks.draw_outline(pen, layout.panel_area(roof, studio.cursor))
  for panel in studio.barred_panels {
    middle = layout.panel_area(roof, panel).middle()
    shapes.placed(pen, middle.x, middle.y, () => marks.draw_cross(pen))
  }
}
