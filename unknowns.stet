// A bytecode machine whose values may be linear combinations of unknowns. It solves each equation
// as it's executed, so that a recipe's amounts fill themselves in.

pub module

import ./src/fraction
import ./src/machine
import ./src/problem
import ./src/solution

pub type Fraction = fraction.Fraction
pub type NotANumber = fraction.NotANumber

pub type Solution = solution.Solution
pub type Formula = solution.Formula

pub type Machine = machine.Machine
pub type Problem = problem.Problem
