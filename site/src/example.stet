// A made-up school and student, so that a first visit has something to try.
import time { Date }
import ./rules/courses { Course }
import ./rules/plan { Plan }
import ./rules/terms {
  Calendar, Insurance, LateAdd, Minimums, RefundStep, Scholarship, Terms, Tuition,
}

pub fn spring(month: Int, day: Int) -> Date {
  Date.of(2027, month, day) else panic("that isn't a date")
}

pub fn lakeside() -> Terms {
  Terms {
    school: "Lakeside University (an example)",
    term: "Spring 2027",
    currency: :usd,
    calendar: Calendar { first_day: spring(1, 18), last_day: spring(5, 7) },
    tuition: Tuition {
      flat_rate: 14_400,
      flat_from: 12,
      flat_to: 18,
      per_credit_below: 1050,
      per_credit_above: 800,
    },
    refunds: [
      RefundStep { id: 1, through: spring(1, 24), percent: 100 },
      RefundStep { id: 2, through: spring(1, 31), percent: 80 },
      RefundStep { id: 3, through: spring(2, 7), percent: 60 },
      RefundStep { id: 4, through: spring(2, 14), percent: 40 },
    ],
    refunds_course_fees: true,
    term_fees: 425,
    late_add: LateAdd { free_through: spring(1, 31), fee: 75 },
    insurance: Insurance { premium: 1380, min_credits: 6, refund_through: spring(1, 31) },
    scholarships: [
      Scholarship {
        id: 1,
        name: "Global Merit Award",
        amount: 3000,
        min_credits: 12,
        when_short: :prorated,
      },
      Scholarship { id: 2, name: "Dean's Grant", amount: 500, min_credits: 12 },
    ],
    census: spring(2, 28),
    minimums: Minimums { total: 12, in_person: 9 },
  }
}

// Fifteen credits, of which twelve are in person, with chemistry dropped in the third week.
pub fn basket() -> List<Course> {
  [
    Course { code: "CS 201", title: "Data Structures", credits: 4, fee: 85 },
    Course {
      code: "CHEM 110",
      title: "General Chemistry",
      credits: 4,
      fee: 180,
      dropped: spring(2, 3),
    },
    Course { code: "MATH 221", title: "Linear Algebra", credits: 3 },
    Course { code: "ENGL 105", title: "Academic Writing", credits: 3, mode: :online, fee: 60 },
    Course { code: "UNIV 101", title: "Campus Seminar", credits: 1 },
  ]
}

pub fn example_plan() -> Plan {
  Plan { student: "Ananya Rao", terms: lakeside(), courses: basket() }
}
