// Reads the pencil marks on a scanned answer sheet.

// A panic would abort the caller in the middle of its batch, and an endless loop would stall it.
must not panic
must terminate

import ./src/image { Bitmap, Image }
import ./src/marks { Darkness, Look, Writer }
import ./src/output { Answer, Reading, Region, Review, has_one_status, lists_the_doubtful }
import ./src/pencil
import ./src/problem { Problem }
import ./src/registration { Site }
import ./src/rules
import ./src/template { Template }
import ./src/ticks
import ./src/tone { Tone }

pub data Summary {
  // How many items of the review list were filled in.
  review_count: Int,
  // How far the sheet was turned, clockwise, from -180 to 180.
  degrees: F64,
  // The writer's usual mark, where 1,000 is the sheet's black. It's 0 if there's none.
  mark_darkness: Darkness,
  // The corner mark that wasn't used, from 1 to 4 in the template's order, or 0 if all were.
  lost_corner: Int,
  // How many of the template's rings didn't show. Their questions are doubtful.
  missing_rings: Int,
}

// Fills in an answer for each of the template's questions, and lists the doubtful ones in `review`.
// Each array needs room for every question, and needn't be initialized. If the sheet is refused,
// neither is changed. The call keeps nothing, and its result needn't be freed.
export fn read_sheet(
  template: Template,
  image: Image,
  edit answers: [Answer],
  edit review: [Review],
) -> Summary fails Problem {
  spec count = template.questions.size

  claim if fails { answers == old answers and review == old review }
  claim if succeeds { registration.register returned _ }
  claim if succeeds {
    0 <= result.review_count <= count <= min(answers.size, review.size)
      and (every answer in answers[..count] { has_one_status(answer) })
      and lists_the_doubtful(review[..result.review_count], answers[..count])
      and answers[count..] == (old answers)[count..]
      and review[result.review_count..] == (old review)[result.review_count..]
  }

  // Each answer and each review follows from that question's own bubbles, in this image.
  claim if succeeds {
    bitmap = image.check()
    sheet = registration.register(template, bitmap)
    measures = pencil.measure(sheet, Tone.of(bitmap, sheet))
    writer = Writer.learn(measures)
    (every at, question in template.questions {
      if not template.accepts_ticks {
        rules.is_right_answer(answers[at], question.kind, measures[at], writer)
          and rules.does_no_harm(answers[at], question.kind, measures[at])
      }
    })
      and result.mark_darkness == writer.typical
      and (every item in review[..result.review_count] {
        rules.explains(item, measures[item.question], writer)
          and item.region == region_around(sheet.sites[item.question], bitmap)
      })
  }

  // If the form accepts ticks, it also follows from those that were found in its bubbles.
  claim if succeeds and template.accepts_ticks {
    bitmap = image.check()
    sheet = registration.register(template, bitmap)
    measures = pencil.measure(sheet, Tone.of(bitmap, sheet))
    writer = Writer.learn(measures)
    looks = ticks.find(sheet, Tone.of(bitmap, sheet), measures, writer)
    every at, question in template.questions {
      rules.is_right_with_ticks(answers[at], question.kind, measures[at], looks[at], writer)
        and rules.takes_a_lone_tick(answers[at], measures[at], looks[at], writer)
    }
  }

  // The caller is told of the damage, and no question with a missing ring is settled.
  claim if succeeds {
    sheet = registration.register(template, image.check())
    result.lost_corner == (if sheet.lost_corner is some(corner) { corner + 1 } else { 0 })
      and result.missing_rings == sheet.all_sites().count(site => not site.has_ring)
      and result.missing_rings * 10 <= sheet.all_sites().size
      and (every at, sites in sheet.sites {
        every site in sites {
          if not site.has_ring { answers[at].status == output.doubtful }
        }
      })
      and every item in review[..result.review_count] {
        every choice, site in sheet.sites[item.question] {
          if not site.has_ring {
            item.reason == output.illegible and has_bit(item.suspects, choice)
          }
        }
      }
  }

  template.check()
  bitmap = image.check()
  if min(answers.size, review.size) < template.questions.size { fail :output_too_small }

  sheet = registration.register(template, bitmap)
  tone = Tone.of(bitmap, sheet)
  measures = pencil.measure(sheet, tone)
  writer = Writer.learn(measures)
  looks = if template.accepts_ticks {
    ticks.find(sheet, tone, measures, writer)
  } else {
    measures.map(bubbles => List.filled(bubbles.size, Look.other))
  }

  readings = List.filled_by(template.questions.size, at => Reading {
    kind: template.questions[at].kind,
    bubbles: measures[at],
    looks: looks[at],
    region: region_around(sheet.sites[at], bitmap),
  })

  review_count = output.fill_in(readings, writer, edit answers, edit review)
  Summary {
    review_count,
    degrees: sheet.degrees,
    mark_darkness: writer.typical,
    lost_corner: sheet.lost_corner.map(corner => corner + 1) else 0,
    missing_rings: sheet.missing_rings(),
  }
}

// Returns a line of English that says what a problem is. It has no zero byte after it.
export fn describe(problem: Problem) -> Str { problem.message() }

// Leaves half a radius around each bubble, as far as the image goes.
fn region_around(sites: [Site], image: Bitmap) -> Region {
  var region = Region { left: image.width, top: image.height, right: 0, bottom: 0 }
  for site in sites {
    center = site.oval.center
    reach = 1.5 * max(site.oval.across.length(), site.oval.down.length())
    region.left = min(region.left, (center.x - reach).to_int_clamped(0, image.width))
    region.top = min(region.top, (center.y - reach).to_int_clamped(0, image.height))
    region.right = max(region.right, (center.x + reach).ceil().to_int_clamped(0, image.width))
    region.bottom = max(region.bottom, (center.y + reach).ceil().to_int_clamped(0, image.height))
  }

  region
}
