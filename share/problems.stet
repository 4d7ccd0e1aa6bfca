// What's wrong with pasted text, whether the page or the server finds it.
import json { Json }

// Lines count from 1, and are in order. Only a loop has several.
pub data Problem { lines: List<Int>, message: Text }

pub Problem is Json

pub fn Problem.at(line: Int, take message: Text) -> Problem { Problem { lines: [line], message } }
