import ../tests/helpers/signs { sides }
import ./reader

fn sides_below_figure(line: Str) -> Text { sides("$90k\n{line}") }

test "the pay is found among other words" {
  line = each(
    "Please note, this includes super",
    "✅ Includes super",
    "Great team\nIncludes super",
    "Sydney CBD\n(incl. super)",
    "The salary we advertise includes super",
    "The salary, which is reviewed each year, includes super",
    "Salary depending on skills and experience, including super",
    "Salary depending on experience, including super",
    "Flexible leave and a salary inclusive of super",
    "We include super in the rate",
    "Included in the salary is super",
    "Note that super is included for all staff",
    "Note that super is included in line with legislation",
    "Note that super has been included",
    "Note that super is included plus 5 weeks leave",
    "Generous leave plus a salary including super",
    "Annual leave and super are included in the rate",
    "Salary includes super and paid parental leave",
    "Salary includes training (including first aid) and super",
    "Salary includes super, and duties include leave loading",
  )
  expect sides_below_figure(line) == "=super"
}

test "the benefits are found among other words" {
  line = each(
    "We offer a range of benefits, including 17% super",
    "The benefits of joining our well-known team include 17% super",
    "Salary and benefits include 17% super",
    "Benefits\nIncluding 17% super",
    "Plus benefits including 17% super",
    "Benefits: gym, 17% super included",
    "Benefits include a gym, 17% super included",
    "Included in our benefits is 17% super",
    "Benefits include flexible hours including Fridays off, and 17% super",
  )
  expect sides_below_figure(line) == "+17% super?"
}

test "a name for pay doesn't count in a sentence about something else" {
  line = each(
    "duties include processing super",
    "Duties include wages, including super",
    "Duties include payroll + super + leave loading",
    "You will process invoices and wages, including super",
    "A large amount of admin including super",
    "Parental leave: 14 weeks at full pay, including super",
    "Your pay during parental leave includes super",
    "Paid parental leave, and this includes super",
    "Super is included on parental leave",
    "Overtime rates include super",
    "Inclusive workplace with super",
  )
  expect sides_below_figure(line) == ""
}

test sides_below_figure {
  "Benefits and super are included"                             => "=Benefits, =super"
  "Salary and bonus include super"                              => "+bonus?, =super"
  "Salary includes super, and perks include a car"              => "=super, +car?"
  "Benefits include a salary inclusive of super"                => "=super"
  "Benefits include 17% super on top of salary"                 => "+17% super"
  "Benefits include 17% super, which is included in the salary" => "=17% super"
  "Includes super excludes loading"                             => "=super, +loading"
  "Duties include processing super.\nPlus 17% super"            => "+17% super"
  "Plus super, and benefits including a car"                    => "+super, +car?"
  "Leave including study leave, plus 17% super"                 => "+17% super"
  "Flexible work (including Fridays off) and 17% super"         => "+17% super?"
  "Incl. $2k allowance. Perks include a $2k phone allowance"    => "=$2k allowance"
  "Plus $2k tool allowance. Perks include a $2k gym allowance"  => "+$2k tool allowance, +$2k gym allowance?"
}

test "a sentence with no effect is listed as unread" {
  expect reader.read("$90k. Duties include processing super.").unread
    == ["Duties include processing super"]
}

test "a sentence with no effect doesn't take an 'up to' away" {
  expect reader.read("Duties include super, and we pay up to a\nGenerous $90k").figure
    == :up_to(90_000)
}
