"""Reads what can be seen on each page of a PDF. It knows only what Chromium writes.

A PDF may hold text that's clipped or off the page, so this follows where each glyph is drawn.
"""
import re
import zlib
from dataclasses import dataclass, replace

TOKEN = re.compile(r"<<.*?>>|<[0-9A-F]*>|[^\s\[\]]+", re.S)
OPERATOR = re.compile(r"[A-Za-z]+\*?")
IDENTITY = (1, 0, 0, 1, 0, 0)


def moved(matrix, x, y):
    a, b, c, d, e, f = matrix
    return a * x + c * y + e, b * x + d * y + f


def product(inner, outer):
    turn = (*outer[:4], 0, 0)
    return (*moved(turn, *inner[:2]), *moved(turn, *inner[2:4]), *moved(outer, *inner[4:]))


@dataclass(frozen=True)
class State:
    clip: tuple
    matrix: tuple = IDENTITY

    def clipped_to(self, points):
        xs, ys = zip(*points)
        left, bottom, right, top = self.clip
        box = max(left, min(xs)), max(bottom, min(ys)), min(right, max(xs)), min(top, max(ys))
        return replace(self, clip=box)

    def shows(self, x, y):
        left, bottom, right, top = self.clip
        return left <= x <= right and bottom <= y <= top


class Pdf:
    def __init__(self, data):
        self.objects = dict(re.findall(r"(\d+) 0 obj\n(.*?)\nendobj", data.decode("latin-1"), re.S))

    def pages(self):
        """Returns each page's text, in the order that it's drawn."""
        found = []
        for page in self.objects.values():
            if page.startswith("<</Type /Page\n"):
                paper = tuple(map(float, re.search(r"/MediaBox \[(.*?)\]", page)[1].split()))
                content = self.named(page, "/Contents")
                found.append("".join(self.glyphs(page, content, State(clip=paper))))
        return found

    def named(self, owner, name):
        return self.objects[re.search(rf"{name} (\d+) 0 R", owner)[1]]

    def stream(self, source):
        head, body = source.split("stream\n", 1)
        if "/FlateDecode" not in head:
            return body
        return zlib.decompressobj().decompress(body.encode("latin-1")).decode("latin-1")

    def letters(self, font):
        table = self.stream(self.named(font, "/ToUnicode")).split("endcodespacerange")[1]
        found = {}
        for first, last, text in re.findall(r"^<(\w+)> (?:<(\w+)> )?<(\w+)>$", table, re.M):
            text = bytes.fromhex(text).decode("utf-16-be")
            for step, glyph in enumerate(range(int(first, 16), int(last or first, 16) + 1)):
                found[glyph] = text[:-1] + chr(ord(text[-1]) + step)
        return found

    def glyphs(self, owner, content, state):
        saved, operands, path = [], [], []
        for token in TOKEN.findall(self.stream(content)):
            if not OPERATOR.fullmatch(token):
                operands.append(token)
                continue

            numbers = [float(it) for it in operands if it[0] not in "/<"]
            if token == "q":
                saved.append(state)
            elif token == "Q":
                state = saved.pop()
            elif token == "cm":
                state = replace(state, matrix=product(numbers, state.matrix))
            elif token == "re":
                x, y, width, height = numbers
                path += [moved(state.matrix, x, y), moved(state.matrix, x + width, y + height)]
            elif token in ("m", "l", "c"):
                path.append(moved(state.matrix, *numbers[-2:]))
            elif token in ("W", "W*"):
                state = state.clipped_to(path)
            elif token in ("n", "f", "f*", "S", "B", "B*"):
                path = []
            elif token == "Do":
                form = self.named(owner, operands[0])
                if "/Subtype /Form" in form:
                    yield from self.glyphs(form, form, state)
            elif token == "Tf":
                letters, size = self.letters(self.named(owner, operands[0])), numbers[0]
            elif token == "Tm":
                pen = numbers
            elif token == "Td":
                pen = product((1, 0, 0, 1, *numbers), pen)
            elif token == "Tj":
                # Chromium places glyphs one at a time, so these points are in each one's body.
                on_paper = product(pen, state.matrix)
                if all(state.shows(*moved(on_paper, size * 0.2, size * up)) for up in (0, 0.6)):
                    yield from (letters[int(it, 16)] for it in re.findall(r"\w{4}", operands[0]))
            operands = []
