use stet_payphrase::{standardise_advertisement, stet, Terms};

fn main() -> Result<(), Box<dyn std::error::Error>> {
    // The super rate, the loading rate, and the hours in a full-time week.
    let terms = Terms::with_defaults("12".parse()?, "25".parse()?, "38".parse()?);
    let text = "Payroll Officer\nSalary $90k + super\nWe pay a $500 referral fee.";

    match standardise_advertisement(text, &terms) {
        Ok(result) => {
            println!("{}", result.description);
            for figure in result.figures {
                println!("{:?}: {}", figure.role, figure.words);
            }
        }
        Err(stet::Error::Failed(refusal)) => println!("Refused: {refusal}"),
        Err(error) => return Err(error.into()),
    }

    Ok(())
}
