// What an Amount holds. An expression shares its operands, so making one takes the same time
// however large they are, and a part that's used twice is worked out once.

import sha256 { Sha256 }
import ./fraction { Fraction }
import ./history { Stamp }

pub type Operator = add | subtract | multiply | divide

// A recipe finds its unknowns, variables, rows and tables by their stamps.
pub type Node = number(Fraction) | stored(Stamp) | arithmetic(Operator) | item(Stamp) | entry(Stamp)

// A value has no address, and comparing two expressions would follow every path through them. So
// equal parts are found by a hash, which is long enough that no two others are known to share one.
type Digest = [u8; 32]

pub type Expression { node: Node, operands: List<Frozen<Expression>>, digest: Digest }

pub fn Expression.of(
  take node: Node,
  take operands: List<Frozen<Expression>>,
) -> Frozen<Expression> {
  var hash = Sha256.new()
  hash.add("{node}\n")
  for operand in operands { hash.add(operand.digest) }
  Frozen.of(Expression { node, operands, digest: hash.digest() })
}

// `keep` saves the latest value under a number, and `reuse` stands for that value until its
// `release`.
pub type Step = apply(Node) | keep(u32) | reuse(u32) | release(u32)

type Visit = enter(Frozen<Expression>) | finish(Frozen<Expression>)

// Returns the steps that work an expression out, in postfix order. Nothing recurses, however deep
// it is.
pub fn steps(root: Frozen<Expression>) -> List<Step> {
  repeated = repeated_parts(root)
  var found = List<Step>(), kept = Set<Digest>(), visits: List<Visit> = [:enter(root)]
  while visits.pop() is some(visit) {
    match visit {
      :enter(part) => if kept.position(part.digest) is some(number) {
        found.push(:reuse(u32(number)))
      } else {
        visits.push(:finish(part))
        for operand in reverse part.operands { visits.push(:enter(operand)) }
      }
      :finish(part) => {
        found.push(:apply(part.node))
        if repeated.has(part.digest) {
          found.push(:keep(u32(kept.size)))
          kept.add(part.digest)
        }
      }
    }
  }

  with_releases(found)
}

// Adds a release after the last use of each kept value.
fn with_releases(plain: [Step]) -> List<Step> {
  var backward = List<Step>(), released = Set<u32>()
  for step in reverse plain {
    if step is :reuse(number) and released.add(number) { backward.push(:release(number)) }
    backward.push(step)
  }

  backward.reversed()
}

// The parts that are used more than once. A number or a stored value isn't worth keeping.
fn repeated_parts(root: Frozen<Expression>) -> Set<Digest> {
  var seen = Set<Digest>(), repeated = Set<Digest>(), unread: List<Frozen<Expression>> = [root]
  while unread.pop() is some(part) {
    if part.operands.is_empty() { continue }
    if seen.add(part.digest) { unread.extend(part.operands) } else { repeated.add(part.digest) }
  }

  repeated
}
