// A bytecode machine whose values may be linear combinations of unknowns. It solves each equation
// as it's executed, so that a recipe's amounts fill themselves in.

pub module

import ./src/amount
import ./src/fraction
import ./src/machine
import ./src/mistake
import ./src/problem
import ./src/recipe
import ./src/solution

pub type Fraction = fraction.Fraction
pub type NotANumber = fraction.NotANumber

pub type Recipe = recipe.Recipe
pub type Subroutine = recipe.Subroutine
pub type Amount = amount.Amount
pub type Variable = amount.Variable
pub type Condition = amount.Condition
pub type Row = amount.Row
pub type Table = amount.Table
pub trait ToAmount = amount.ToAmount
pub type Mistake = mistake.Mistake

pub type Machine = machine.Machine
pub type Stop = problem.Stop
pub type Place = problem.Place
pub type Problem = problem.Problem
pub type Conflict = problem.Conflict
pub type Refusal = problem.Refusal
pub type TakeBackRefusal = problem.TakeBackRefusal
pub type Solution = solution.Solution
pub type Formulas = solution.Formulas
pub type Formula = solution.Formula
pub type Range = solution.Range
