"""A small checker for propositional logic, to try warmstack with or to copy for an adapter.

A statement is a formula of variables, `not`, `and`, `or` and parentheses.
"""
import ast
import itertools
import sys

ALLOWED = (ast.Name, ast.Load, ast.UnaryOp, ast.Not, ast.BoolOp, ast.And, ast.Or)


def parse(statement):
    """Returns None if the statement isn't a formula."""
    try:
        formula = ast.parse(statement, mode="eval").body
    except SyntaxError:
        return None
    return formula if all(isinstance(node, ALLOWED) for node in ast.walk(formula)) else None


def holds(formula, values):
    if isinstance(formula, ast.Name):
        return values[formula.id]
    if isinstance(formula, ast.UnaryOp):
        return not holds(formula.operand, values)
    combine = all if isinstance(formula.op, ast.And) else any
    return combine(holds(part, values) for part in formula.values)


def attempt(goal, stack):
    nodes = (node for formula in [goal, *stack] for node in ast.walk(formula))
    names = sorted({node.id for node in nodes if isinstance(node, ast.Name)})
    for row in itertools.product([0, 1], repeat=len(names)):
        values = dict(zip(names, row))
        if all(holds(assumed, values) for assumed in stack) and not holds(goal, values):
            return "refuted " + " ".join(f"{name}={values[name]}" for name in names)
    return "proved"


def answer(command, statement, stack):
    if command == "hello":
        return "ok"
    if command == "retract":
        stack.pop()
        return "ok"
    formula = parse(statement)
    if command == "try":
        return attempt(formula, stack) if formula else "unknown not a formula"
    if formula is None:
        return "rejected not a formula"
    stack.append(formula)
    return "ok"


def main():
    stack = []
    for line in sys.stdin:
        number, _, request = line.strip().partition(" ")
        command, _, statement = request.partition(" ")
        print(number, answer(command, statement, stack), flush=True)


main()
