"""Makes up a study from known settings, with no code in common with the program.

To write one: python3 test/made_up_study.py FOLDER PARTICIPANTS TRIALS DISCOUNT
"""
import dataclasses
import math
import os
import random
import sys
import typing

STEP_MS = 5


def rated_from(lowest, highest):
    """Returns a way to draw a pair of whole ratings on this scale."""
    return lambda rng: (rng.randint(lowest, highest), rng.randint(lowest, highest))


@dataclasses.dataclass(frozen=True)
class Truth:
    """Everyone's settings. The defaults are close to what Krajbich, Armel and Rangel found."""

    discount: float
    drift: float = 0.25
    noise: float = 0.65
    delay_ms: int = 350
    bonus: float = 0.0
    lean: float = 0.0
    glance_ms: int = 450
    left_glances: float = 1.0  # how many times as long as the others, unless a side is favored
    ratings: typing.Callable = rated_from(1, 8)  # draws a trial's pair


def glances_forever(truth, rng, favored=None):
    """Yields (side, start, end). With `favored`, that side gets three quarters of the looking."""
    # Such looking starts long before the decision does, so that it has that share from the first step.
    side, now = rng.choice(["left", "right"]), -20 * truth.glance_ms if favored else 0
    while True:
        length = rng.lognormvariate(math.log(truth.glance_ms), 0.5)
        if favored:
            length *= 1.5 if side == favored else 0.5
        elif side == "left":
            length *= truth.left_glances
        end = now + STEP_MS * math.ceil(length / STEP_MS)
        if end > 0:
            yield side, max(now, 0), end
        side, now = "right" if side == "left" else "left", end


def decide(truth, rng, left, right, favored=None):
    """Returns the choice, the response time and the glances."""
    gaze, glances, evidence = glances_forever(truth, rng, favored), [], truth.lean
    spread = truth.noise * math.sqrt(STEP_MS / 1000)
    for side, start, end in gaze:
        glances.append((side, start, end))
        value = left - truth.discount * right if side == "left" else truth.discount * left - right
        drift = truth.drift * value + (truth.bonus if side == "left" else -truth.bonus)
        for now in range(start, end, STEP_MS):
            before = 1 - abs(evidence)
            evidence += rng.gauss(drift * STEP_MS / 1000, spread)
            after = 1 - abs(evidence)

            # The evidence may have touched the threshold in the middle of the step.
            if after <= 0 or rng.random() < math.exp(-2 * before * after / spread**2):
                time = round(now + STEP_MS / 2 + truth.delay_ms + rng.triangular(-100, 100))
                while glances[-1][2] < time:
                    glances.append(next(gaze))
                return "left" if evidence > 0 else "right", time, glances


def true_sway(truth, decisions):
    """Returns the percentage points that three quarters of the looking adds, to each side in turn."""
    rng = random.Random(0)
    sides = ["left", "right"] * (decisions // 2)
    wins = sum(decide(truth, rng, *truth.ratings(rng), side)[0] == side for side in sides)
    return 100 * wins / decisions - 50


def write_study(folder, participants, trials, truth):
    """Writes trials.csv and glances.csv. The camera loses about one trial in fifty."""
    rng = random.Random(1)
    os.makedirs(folder, exist_ok=True)
    with open(f"{folder}/trials.csv", "w") as rows, open(f"{folder}/glances.csv", "w") as looks:
        print("participant,trial,left_rating,right_rating,choice,rt_ms", file=rows)
        print("participant,trial,side,start_ms,end_ms", file=looks)
        for person in range(1, participants + 1):
            for trial in range(1, trials + 1):
                left, right = truth.ratings(rng)
                choice, time, glances = decide(truth, rng, left, right)
                print(f"p{person:02},{trial},{left},{right},{choice},{time}", file=rows)
                if rng.random() >= 0.02:
                    for side, start, end in glances:
                        print(f"p{person:02},{trial},{side},{start},{min(end, time)}", file=looks)


if __name__ == "__main__":
    write_study(sys.argv[1], int(sys.argv[2]), int(sys.argv[3]), Truth(float(sys.argv[4])))
