#!/usr/bin/env python3
"""Reads the built program's picture as a signaller would, listens to its sound, and checks that the
two agree in every half beat. Letters and meetings are worked out from the drawn arms alone."""
import array, cmath, math, os, pathlib, re, subprocess, wave
import xml.etree.ElementTree as tree

SIDES = ["inside", "outside"]
RATE, WINDOW = 44100, 3000
PANEL_WIDTH = 380

# A semaphore chart as its reader sees it, by the points of the compass.
COMPASS = ["E", "SE", "S", "SW", "W", "NW", "N", "NE"]
CHART = {
    frozenset(arms.split("+")): letter
    for letter, arms in zip(
        "ABCDEFGHIJKLMNOPQRSTUVWXYZ",
        """S+SW S+W S+NW S+N S+NE S+E S+SE W+SW NW+SW N+E N+SW NE+SW E+SW
        SE+SW W+NW W+N W+NE W+E W+SE NW+N NW+NE N+SE NE+E NE+SE NW+E E+SE""".split(),
    )
}

# The notes on the glass as seen from outside, in semitones above A4.
SEMITONES = {"S": -9, "SW": -5, "SE": -2, "W": 0, "E": 3, "NW": 5, "NE": 10, "N": 12}
HERTZ = {spot: 440 * 2 ** (semitones / 12) for spot, semitones in SEMITONES.items()}


def probe(hertz):
    return [
        (1 - math.cos(math.tau * at / WINDOW)) * cmath.exp(1j * math.tau * hertz * at / RATE)
        for at in range(WINDOW)
    ]


NOTE_PROBES = {spot: probe(hertz) for spot, hertz in HERTZ.items()}
CHIME_PROBES = {spot: probe(hertz * 4 * 5.4) for spot, hertz in HERTZ.items()}


def heard(samples, probes, threshold):
    def strength(wave):
        return abs(sum(a * b for a, b in zip(samples, wave))) * 2 / WINDOW / 32767

    return {spot for spot, wave in probes.items() if strength(wave) > threshold}


def alone(samples, first_frame, frames, ear):
    """Subtracting the right share of one channel from the other leaves a single cleaner."""
    both = samples[2 * first_frame : 2 * (first_frame + frames)]
    return [near - far * 6 / 17 for near, far in zip(both[ear::2], both[1 - ear :: 2])]


def has_lifted(samples, frame, ear):
    """Whether a cleaner's sound has died away just before this frame."""
    loudest = max(map(abs, alone(samples, frame - 100, 100, ear))) / 32767
    assert not 0.01 < loudest < 0.02, "neither held nor lifted"
    return loudest <= 0.01


def find(element, name):
    return [each for each in element.iter() if each.get("class") == name]


def numbers(element):
    return [float(word) for word in re.findall(r"-?[\d.]+", element.get("transform"))]


def compass(degrees):
    return COMPASS[round(degrees / 45) % 8]


def on_glass(side, points):
    """The outside cleaner is drawn from indoors, so east and west change places."""
    swap = str.maketrans("EW", "WE") if side == "outside" else {}
    return {point.translate(swap) for point in points}


def check(script):
    subprocess.run([os.environ["PROGRAM"], "play", script, "-o", "take"], check=True)
    with wave.open("take/duet.wav") as sound:
        assert (sound.getnchannels(), sound.getsampwidth(), sound.getframerate()) == (2, 2, RATE)
        samples = array.array("h", sound.readframes(sound.getnframes()))

    # The sound has to keep the time that the card's heading gives.
    card = tree.parse("take/score.svg").getroot()
    [tempo] = re.findall(r"(\d+) BEATS A MINUTE", "".join(card.itertext()))
    assert [tempo] == (re.findall("^tempo: (.*)", script.read_text(), re.MULTILINE) or ["140"])

    def frame_at(tick):
        return tick * 30 * RATE // int(tempo)

    tick = 0
    spelled = {side: "" for side in SIDES}
    for number, panel in enumerate(find(card, "panel"), 1):
        where = f"{script}, panel {number}"
        assert find(panel, "number")[0].text == str(number), where

        blades, stars, shown, ears = {}, {}, {}, {}
        for side in SIDES:
            [figure] = find(panel, side)
            arms = frozenset(compass(numbers(arm)[2]) for arm in find(figure, "arm"))
            letters = [CHART[arms]] if arms else []
            assert letters == [each.text for each in find(figure, "letter")], where
            shown[side] = "".join(letters)
            # A cleaner in the left half of the panel is heard on the left.
            ears[side] = 0 if numbers(figure)[0] < PANEL_WIDTH / 2 else 1
            blades[side] = on_glass(side, arms)
            places = [numbers(star) for star in find(figure, "chime")]
            stars[side] = on_glass(side, [compass(math.degrees(math.atan2(y, x))) for x, y in places])

        shared = blades["inside"] & blades["outside"]
        assert stars["inside"] == stars["outside"] == shared, where

        beats = re.findall(r"(\d+)(½?)", find(panel, "beat")[0].text)
        start, end = [2 * (int(whole) - 1) + len(half) for whole, half in beats]
        assert start == tick, where
        for tick in range(start, end):
            first = (frame_at(tick) + frame_at(tick + 1) - WINDOW) // 2
            for side, ear in ears.items():
                channel = samples[2 * first + ear : 2 * (first + WINDOW) : 2]
                assert heard(channel, CHIME_PROBES, 0.002) == shared, where
                # A played note measures over 0.05, and another note's overtone under 0.035.
                notes = heard(alone(samples, first, WINDOW, ear), NOTE_PROBES, 0.043)
                assert notes == blades[side], where
                # A letter may last for several panels. It's written down when it's heard to end.
                if has_lifted(samples, frame_at(tick + 1), ear):
                    spelled[side] += shown[side]
        tick = end

    assert len(samples) == 2 * frame_at(tick), script

    for side, label in zip(SIDES, ["in", "out"]):
        lines = re.findall(f"^{label}:(.*)", script.read_text(), re.MULTILINE)
        written = re.sub("[^A-Z]", "", "".join(lines).upper())
        assert spelled[side] == written, script


alphabets = pathlib.Path("alphabets.glass")
alphabets.write_text("in: /abcdefghijklmnopqrstuvwxyz\nout: (zyxwvutsrqponmlkjihgfedcba) (~)dunr\n")
exchanges = sorted((pathlib.Path(__file__).resolve().parent.parent / "exchanges").glob("*.glass"))
assert exchanges
for script in [alphabets, *exchanges]:
    check(script)

# At 97 and 299, half a beat isn't a whole number of frames.
for tempo in [40, 97, 299, 300]:
    paced = pathlib.Path(f"alphabets-{tempo}.glass")
    paced.write_text(f"{alphabets.read_text()}tempo: {tempo}\n")
    check(paced)
