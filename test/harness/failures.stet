// The ways in which a script can fail. A name says which of its models was at fault.

pub data TooSlow { name: Text }

// These are the costs that the package found.
pub data WrongCosts { name: Text, costs: List<i128> }

// A reference solver finds other explanations than the package does.
pub data SolversDisagree { name: Text }

// Only this many of the drawn models had ten explanations, so comparing them would show little.
pub data TooFewRivals { contested: Int }
