# The engine
The files in this folder run. Those in specs/ and theorems/ never do, and are only there for proofs.

## How a request is answered
series.stet, in the folder above, stores each series that's built in the graph. For each coefficient that's asked for, it calls `advance` in scheduler.stet. That asks demand.stet what the series needs, works on those operands first, and has recurrences.stet compute each coefficient that's ready. If none is, diagnosis.stet says why.

Read the files in this order.

| File | What it has |
|-|-|
| terms.stet | The coefficients that are known of one series |
| graph.stet | The kinds of series, and every series of a workspace |
| demand.stet | What a series' next coefficient waits for, or why it's refused |
| recurrences.stet | The arithmetic for each kind's next coefficient |
| product.stet | What a product waits for, and the sum of products that most recurrences use |
| inner_powers.stet | The powers of the inner series that a composition or a reversion keeps |
| scheduler.stet | The order of work |
| agenda.stet | The scheduler's stack, and the series that it has set aside |
| diagnosis.stet | Which series is blamed for a failure |

demand.stet does no arithmetic. So a series that has to know whether a value is zero gets that value as a *hidden* operand, which series.stet adds. One such operand is the *indexes*, whose coefficient n is n. Another is the *excess* of a logarithm or a power, which is the user's series less one.

A power is one of two kinds, as the field's `exponent_as_count` chooses. A `:power` has a recurrence, and a `:whole_power` is multiplied out as hidden products. They have to keep the same demand and faults.

## specs/
The claims on the running code are written in these words. formulas.stet and sums.stet say again what the code computes, on purpose, so never merge them with it.

| File | What it defines |
|-|-|
| formulas.stet | What each kind's coefficient should be |
| sums.stet | The sums that those formulas are made of |
| shapes.stet | What a series with hidden operands looks like in the graph |
| soundness.stet | The workspace's rule that all it remembers is right |
| waiting.stet | What it means for a series to wait for another, or to be stuck |

## theorems/
These are lemmas for proved.stet, in the folder above, which states the promises that span several calls.

| File | What it shows |
|-|-|
| identities.stet | The five identities hold in an exact field |
| laws.stet | The algebra that they need follows from the laws of an exact field |
| exact_sums.stet | In such a field, a sum of products can be rearranged |
| progress.stet | The requests for those identities, and for T = 1 + xT², can't get stuck |
| refusals.stet | A quotient that isn't a power series is refused |
| degrees.stet | A polynomial's whole power ends where it should |
| signs.stet | With floats, a whole power has no negative coefficient unless its operand has |

## Adding a kind of series
1. Give it a case in graph.stet, and a call in series.stet. If that adds hidden series, do so in a function that takes Ids, and give its shape in specs/shapes.stet.
2. Say what it waits for in demand.stet. If that's later coefficients than its own, say how far in `look_ahead`. That needs a limit, or requests might not end.
3. Compute its next coefficient in recurrences.stet, and give its formula in specs/formulas.stet.
4. Add the call to `make_call` in proved.stet, to tests/handles.tests, and to the model and the random systems in tests/systems/.
