#!/usr/bin/env python3
"""Tries the built server on real sockets, at the largest sizes and with many editors."""
import json
import os
import re
import socket
import subprocess
import time
from concurrent.futures import ThreadPoolExecutor
from pathlib import Path

PROGRAM, PORT = os.environ["PROGRAM"], os.environ["PORT"]
PROJECT = Path(__file__).resolve().parent.parent
GRAMMAR = PROJECT / "grammar.json"
MAX_LINE = 1 << 20
MAX_TRANSCRIPT = 8 << 10


class Editor:
    def __init__(self):
        self.socket = socket.create_connection(("127.0.0.1", int(PORT)), timeout=60)
        self.socket.setsockopt(socket.IPPROTO_TCP, socket.TCP_NODELAY, 1)
        self.lines = self.socket.makefile("rb")

    def send(self, **message):
        self.socket.sendall(json.dumps(message, separators=(",", ":")).encode() + b"\n")

    def say(self, *texts):
        self.say_at(*[(text, 0.5) for text in texts])

    def say_at(self, *heard):
        self.send(type="utterance", transcripts=[{"text": t, "confidence": c} for t, c in heard])

    def expect(self, **fields):
        reply = json.loads(self.lines.readline())
        assert all(reply.get(key) == value for key, value in fields.items()), (fields, reply)
        return reply


def bad_grammars_are_refused():
    command = {"action": "go", "say": ["go {to:place}"], "destructive": False, "changes_context": True}
    misspelled = {**command, "say": ["go"], "need_context": True}
    sample = json.loads(GRAMMAR.read_text())
    zooms = [{**command, "action": phrase, "say": [phrase]} for phrase in ["zoom", "zoom -"]]
    for bad, complaint in [
        ({"commands": [command]}, "has a slot that isn't"),
        ({"commands": [misspelled]}, "need_context"),
        ({**sample, "joiners": [" "]}, "has no words"),
        ({**sample, "joiners": ["after {n:number}"]}, "has a slot"),
        ({**sample, "joiners": ["to"]}, "go to line"),
        ({**sample, "commands": sample["commands"] + zooms, "joiners": ["-"]}, "zoom -"),
        *[({**sample, "min_confidence": bad}, "min_confidence") for bad in [1.5, -0.1, "low", None]],
    ]:
        Path("bad.json").write_text(json.dumps(bad))
        arguments = [PROGRAM, "--port", PORT, "--grammar", "bad.json"]
        ended = subprocess.run(arguments, capture_output=True, text=True, timeout=30)
        assert ended.returncode == 2 and complaint in ended.stderr, ended


def the_readme_examples_run_as_shown():
    readme = (PROJECT / "README.md").read_text(encoding="utf-8")
    examples = re.findall(r"```sh\n([^`]*)```\s*```json\n([^`]*)```", readme)
    assert examples
    for command, replies in examples:
        arguments = ["sh", "-c", command.replace("7300", PORT)]
        ended = subprocess.run(arguments, capture_output=True, text=True, timeout=30)
        assert ended.stdout == replies, ended


def many_editors_answer_in_reverse():
    def converse(_):
        editor = Editor()
        for number in range(1, 101):
            editor.say(f"describe item {number}")
        for number in range(1, 101):
            editor.expect(type="ask_for_names", utterance=number)
        for number in range(100, 0, -1):
            editor.send(type="names", utterance=number, names=["other", f"item{number}"])
        for number in range(1, 101):
            editor.expect(type="action", utterance=number, arguments={"name": f"item{number}"})

    with ThreadPoolExecutor(50) as pool:
        list(pool.map(converse, range(50)))


def the_most_names_meet_the_most_readings():
    # Each "to" is another way to divide the transcript, and none of them names anything exactly.
    editor = Editor()
    editor.say(*[f"rename w{i} " + "to " * 12 + "end" for i in range(31)], "rename user count to n")
    editor.expect(type="ask_for_names")
    names = [f"someName{i:06}" for i in range(MAX_LINE // 17 - 10)]
    editor.send(type="names", utterance=1, names=names + ["userCount"])
    editor.expect(type="action", arguments={"from": "userCount", "to": "n"})


def the_shortest_names_fill_a_line():
    editor = Editor()
    editor.say(*[f"rename w{i} " + "to " * 12 + "end" for i in range(31)], "delete b")
    editor.expect(type="ask_for_names")
    editor.send(type="names", utterance=1, names=["a"] * (MAX_LINE // 4 - 20) + ["b"])
    editor.expect(type="action", arguments={"name": "b"})


def every_name_nearly_matches():
    editor = Editor()
    editor.say(*["describe a"] * 32)
    editor.expect(type="ask_for_names")
    editor.send(type="names", utterance=1, names=["ab"] * (MAX_LINE // 5 - 20))
    editor.expect(type="dropped", reason="unknown_name")


def every_name_has_another_number():
    editor = Editor()
    editor.say(*[f"describe item {number}" for number in range(10, 41)], "describe eight")
    editor.expect(type="ask_for_names")
    editor.send(type="names", utterance=1, names=["item1", "eighty"] * (MAX_LINE // 17 - 10))
    editor.expect(type="dropped", reason="unknown_name")


def every_name_hides_another_number():
    editor = Editor()
    editor.say(*[f"describe {letter} eight" for letter in "abcdefghijklmnopqrstuvwxyz"])
    editor.expect(type="ask_for_names")
    editor.send(type="names", utterance=1, names=["aeighty"] * (MAX_LINE // 10 - 10))
    editor.expect(type="dropped", reason="unknown_name")


def every_name_spells_out_her_digits_apart():
    editor = Editor()
    editor.say(*[f"describe {'0' * zeros}21" for zeros in range(32)])
    editor.expect(type="ask_for_names")
    editor.send(type="names", utterance=1, names=["twoOne"] * (MAX_LINE // 9 - 10))
    editor.expect(type="dropped", reason="unknown_name")


def every_name_lacks_her_point():
    editor = Editor()
    editor.say(*[f"describe {'0' * zeros}1.5" for zeros in range(32)])
    editor.expect(type="ask_for_names")
    editor.send(type="names", utterance=1, names=["fifteen"] * (MAX_LINE // 10 - 10))
    editor.expect(type="dropped", reason="unknown_name")


def points_and_commas_fill_a_transcript():
    editor = Editor()
    digits = ["1"] * (MAX_TRANSCRIPT // 2 - 4)
    editor.say(*["delete " + ".".join(digits)] * 32)
    editor.expect(type="ask_for_names")
    apart, spelled = "_".join(digits), "One" * len(digits)
    editor.send(type="names", utterance=1, names=["".join(digits), apart, spelled] * 42)
    options = editor.expect(type="choice")["options"]
    assert [option["arguments"]["name"] for option in options] == [apart, spelled]
    editor.say(*["line 1" + ",000" * (MAX_TRANSCRIPT // 4 - 2)] * 32)
    editor.expect(type="dropped", reason="not_understood")


def one_spelled_number_fills_a_line():
    editor = Editor()
    editor.say("describe one", "describe one one")
    editor.expect(type="ask_for_names")
    editor.send(type="names", utterance=1, names=["one_" * (MAX_LINE // 4 - 20)])
    editor.expect(type="dropped", reason="unknown_name")


def the_longest_dictations_fill_the_backlog():
    editor = Editor()
    text = "x " * (MAX_TRANSCRIPT // 2 - 3) + "x"
    for _ in range(100):
        editor.say(*["type " + text] * 32)
    for number in range(1, 101):
        editor.expect(type="action", utterance=number, arguments={"text": text})
        editor.send(type="outcome", utterance=number, ok=True)


def the_longest_chain_runs_or_is_scratched():
    editor = Editor()
    chain = " then ".join(["rename a " + "to " * 12 + "end"] * 100)
    editor.say(*[chain] * 32)
    editor.expect(type="chain", utterance=1, steps=100)
    for number in range(1, 101):
        editor.expect(type="ask_for_names", utterance=number)
        editor.send(type="names", utterance=number, names=["a"])
        editor.expect(type="action", utterance=number)
        editor.send(type="outcome", utterance=number, ok=True)
    editor.say(*[chain] * 32)
    editor.expect(type="chain", utterance=101, steps=100)
    editor.expect(type="ask_for_names", utterance=101)
    editor.say("scratch that")
    for number in range(101, 201):
        editor.expect(type="dropped", utterance=number, reason="scratched")
    editor.expect(type="scratched", utterance=201, canceled=101)


def joiners_fill_a_transcript():
    editor = Editor()
    for start, repeated, reason in [
        ("save", " then save", "too_many_open"),
        ("save", " then rename" + " to" * 20, "too_many_open"),
        ("rename" + " to" * 26, " then", "not_understood"),
        (". " * 2000, " then", "not_understood"),
    ]:
        editor.say(*[start + repeated * ((MAX_TRANSCRIPT - len(start)) // len(repeated))] * 32)
        editor.expect(type="dropped", reason=reason)


def pauses_fill_a_transcript():
    editor = Editor()
    words = ("rename a " + "to " * 12 + "end then save").split()
    for done, pause in enumerate([" - ", "—", ",-,", "...(", " #"]):
        room = (MAX_TRANSCRIPT - len("".join(words))) // len(words)
        editor.say(*[(pause * (room // len(pause.encode()))).join(words)] * 32)
        first = 2 * done + 1
        editor.expect(type="chain", utterance=first, steps=2)
        editor.expect(type="ask_for_names")
        editor.send(type="names", utterance=first, names=["a"])
        for number, action in [(first, "rename"), (first + 1, "save")]:
            editor.expect(type="action", utterance=number, action=action)
            editor.send(type="outcome", utterance=number, ok=True)


def the_most_names_tie_where_slots_meet():
    editor = Editor()
    note = "\n\tone" * (MAX_TRANSCRIPT // 5 - 20)
    editor.say(*["comment" + " twenty one" * 6 + note] * 32)
    editor.expect(type="ask_for_names")
    names = [f"someName{i:06}" for i in range(MAX_LINE // 17 - 100)]
    tied = ["_" * lead + "21" * count for count in range(6, 0, -1) for lead in range(1, 6)]
    editor.send(type="names", utterance=1, names=names + ["_20"] + tied)
    editor.expect(type="action", arguments={"name": tied[0], "note": note})


def four_name_slots_nearly_fill_the_memory():
    editor = Editor()
    editor.say(*["group" + " a" * 6] * 32)
    editor.expect(type="ask_for_names")
    names = ["_" * lead + "a" * count for count in range(1, 4) for lead in range(5)]
    editor.send(type="names", utterance=1, names=names)
    editor.expect(type="action", arguments={"a": "a", "b": "a", "c": "a", "d": "aaa"})


def the_most_names_meet_the_most_faint_rivals():
    editor = Editor()
    faint = [f"rename w{i} " + "to " * 12 + "end" for i in range(30)] + ["delete user count"]
    editor.say_at(*[(text, 0.19) for text in faint], ("rename user count to n", 0.2))
    editor.expect(type="ask_for_names")
    names = [f"someName{i:06}" for i in range(MAX_LINE // 17 - 10)]
    editor.send(type="names", utterance=1, names=names + ["userCount"])
    rename = {"action": "rename", "arguments": {"from": "userCount", "to": "n"}}
    editor.expect(type="choice", options=[rename])


def the_longest_chains_are_faint():
    editor = Editor()
    faint = (" then ".join(["rename a " + "to " * 12 + "end"] * 100), 0.19)
    editor.say_at(*[faint] * 32)
    editor.expect(type="dropped", utterance=1, reason="too_faint")
    editor.say_at(*[faint] * 31, (" then ".join(["save"] * 100), 0.2))
    editor.expect(type="chain", utterance=2, steps=100)
    for number in range(2, 102):
        editor.expect(type="action", utterance=number, action="save")
        editor.send(type="outcome", utterance=number, ok=True)


def larger_input_is_refused():
    editor = Editor()
    editor.say("x" * (MAX_TRANSCRIPT + 1))
    editor.expect(type="closing", reason="bad_message")
    editor = Editor()
    editor.socket.sendall(b" " * (MAX_LINE + 1) + b"\n")
    editor.expect(type="closing", reason="line_too_long")


def main():
    bad_grammars_are_refused()
    grammar = json.loads(GRAMMAR.read_text())
    for phrase in ["comment {name:name} {note:text}", "group {a:name} {b:name} {c:name} {d:name}"]:
        command = {"action": phrase.split()[0], "say": [phrase]}
        grammar["commands"].append({**command, "destructive": False, "changes_context": False})
    Path("extended.json").write_text(json.dumps(grammar))
    arguments = [PROGRAM, "--port", PORT, "--grammar", "extended.json"]
    server = subprocess.Popen(arguments, stdout=subprocess.PIPE, text=True)
    try:
        assert server.stdout.readline() == f"listening on 127.0.0.1:{PORT}\n"
        for check in [
            the_readme_examples_run_as_shown,
            many_editors_answer_in_reverse,
            the_most_names_meet_the_most_readings,
            the_shortest_names_fill_a_line,
            every_name_nearly_matches,
            every_name_has_another_number,
            every_name_hides_another_number,
            every_name_spells_out_her_digits_apart,
            every_name_lacks_her_point,
            points_and_commas_fill_a_transcript,
            one_spelled_number_fills_a_line,
            the_longest_dictations_fill_the_backlog,
            the_longest_chain_runs_or_is_scratched,
            joiners_fill_a_transcript,
            pauses_fill_a_transcript,
            the_most_names_tie_where_slots_meet,
            four_name_slots_nearly_fill_the_memory,
            the_most_names_meet_the_most_faint_rivals,
            the_longest_chains_are_faint,
            larger_input_is_refused,
        ]:
            start = time.monotonic()
            check()
            print(f"{check.__name__}: {time.monotonic() - start:.2f} s")

        waiting = Editor()
        waiting.say("describe width")
        waiting.expect(type="ask_for_names")
        server.terminate()
        waiting.expect(type="closing", reason="shutting_down")
        assert server.wait(10) == 0
    finally:
        server.kill()


main()
