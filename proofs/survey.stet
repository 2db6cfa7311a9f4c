// The lemma that takes the rule about the median to the one about most of the values.

part of survey

proof fn beyond_the_median(value: Number, values: [Number], by_size: [Number]) {
  require is_permutation(by_size, values.filter(other => other.digits.size > 0)), by_size.size > 0
  require by_size.sorted((a, b) => a.is_smaller_than(b))
  require value.is_trimmed(), by_size[by_size.size / 2].is_smaller_by(1, value)
  claim dwarfs_most(value, values)

  half = by_size.size / 2 + 1
  prove every at in 0..half { dwarfs(value, by_size[at]) } by {
    smaller_in_size(by_size[at], value, 1)
  }

  prove by_size[..half].count(other => dwarfs(value, other)) == half
  prove values.count(other => dwarfs(value, other)) == by_size.count(other => dwarfs(value, other))
}
