// The ways in which a script can fail. A name says which of its models was at fault.

pub data TooSlow { name: Text }

// These are the costs that the package found.
pub data WrongCosts { name: Text, costs: List<i128> }

// A reference solver finds other explanations than the package does.
pub data SolversDisagree { name: Text }

// Only this many of the drawn models had ten explanations, so comparing them would show little.
pub data TooFewRivals { contested: Int }

// A new search passed over an explanation at this cost, which the latest answer left standing.
pub data LeaderLost { name: Text, cost: i128 }

// An explanation didn't have as many assumptions as it should.
pub data WrongAnswer { name: Text }
