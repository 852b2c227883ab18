//! A small batch job. It reads advertisements from standard input, with a line of `---` between
//! them, describes the one pay of each, and ends with statistics.

use std::error::Error;
use std::io::{self, BufWriter, Read, Write};

use stet_payphrase::{standardise_advertisement, stet, Dollars, PayRange, Role, Terms};

#[derive(Default)]
struct Statistics {
    advertisements: usize,
    without_pay: usize,
    refused: usize,
    open_ended: usize,
    /// The middle of each full-time package that has both ends, in cents.
    midpoints: Vec<i64>,
}

impl Statistics {
    fn add(&mut self, range: &PayRange) {
        match range {
            PayRange::Exactly(pay) => self.midpoints.push(pay.package.units()),
            PayRange::Between(low, high) => {
                self.midpoints.push((low.package.units() + high.package.units()) / 2)
            }
            // These have no middle, and counting their one end would skew the median.
            PayRange::UpTo(_) | PayRange::From(_) => self.open_ended += 1,
        }
    }

    fn median(&mut self) -> Option<Dollars> {
        self.midpoints.sort_unstable();
        let count = self.midpoints.len();
        let upper = *self.midpoints.get(count / 2)?;
        Some(Dollars::from_units((self.midpoints[(count - 1) / 2] + upper) / 2))
    }
}

/// Says why a figure isn't in the pay, unless it's used.
fn why_set_aside(role: &Role) -> Option<String> {
    Some(match role {
        Role::NotPay => "not pay".into(),
        Role::Unreadable(reason) => format!("unreadable, as {reason}"),
        Role::Penalty => "a penalty rate".into(),
        Role::Repeated => "repeated".into(),
        Role::Restated => "restated".into(),
        Role::Used => return None,
    })
}

fn main() -> Result<(), Box<dyn Error>> {
    // The super rate, the loading rate, and the hours in a full-time week.
    let mut terms = Terms::with_defaults("12".parse()?, "25".parse()?, "38".parse()?);
    terms.super_cap = Some("30000".parse()?);

    // One badly encoded advertisement shouldn't stop the others.
    let mut input = Vec::new();
    io::stdin().read_to_end(&mut input)?;
    let input = String::from_utf8_lossy(&input);
    let lines: Vec<&str> = input.lines().collect();

    let mut out = BufWriter::new(io::stdout().lock());
    let mut statistics = Statistics::default();
    for advertisement in lines.split(|line| *line == "---").filter(|lines| !lines.is_empty()) {
        statistics.advertisements += 1;
        let number = statistics.advertisements;
        let result = match standardise_advertisement(&advertisement.join("\n"), &terms) {
            Ok(result) => result,
            Err(stet::Error::Failed(refusal)) => {
                statistics.refused += 1;
                writeln!(out, "{number}: Refused: {refusal}.")?;
                continue;
            }
            Err(error) => return Err(error.into()),
        };

        match &result.pay {
            Some(pay) => statistics.add(&pay.full_time),
            None => statistics.without_pay += 1,
        }

        writeln!(out, "{number}: {}", result.description)?;
        for figure in &result.figures {
            if let Some(reason) = why_set_aside(&figure.role) {
                writeln!(out, "   Set aside {:?}: {reason}.", figure.words)?;
            }
        }
    }

    let Statistics { advertisements, without_pay, refused, open_ended, .. } = statistics;
    let bounded = statistics.midpoints.len();
    writeln!(out, "Advertisements: {advertisements}, of which {without_pay} gave no pay.")?;
    writeln!(out, "Pays: {bounded} bounded, {open_ended} open-ended, {refused} refused.")?;
    if let Some(median) = statistics.median() {
        writeln!(out, "Median full-time package of the bounded ones: ${median} per year.")?;
    }

    Ok(out.flush()?)
}
