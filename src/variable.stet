// A declared variable, which takes the whole numbers from `low` to `high`, including both.
pub data Variable { name: Text, low: Int, high: Int } where low <= high

// This is only for estimates, since it may be rounded.
pub fn Variable.value_count(self) -> F64 { F64(i128(@high) - @low + 1) }

pub spec fn are_in_range(variables: [Variable], values: [Int]) -> Bool {
  values.size == variables.size
    and every i in 0..variables.size { variables[i].low <= values[i] <= variables[i].high }
}
