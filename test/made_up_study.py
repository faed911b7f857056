"""Makes up a study from known settings, with no code in common with the program.

To write one: python3 test/made_up_study.py FOLDER PARTICIPANTS TRIALS DISCOUNT
"""
import math
import os
import random
import sys

DRIFT, NOISE, DELAY_MS = 0.25, 0.65, 350  # close to what Krajbich, Armel and Rangel found
GLANCE_MS, RATINGS = 450, (1, 8)
BONUS, LEAN = 0.0, 0.0
LEFT_GLANCES = 1.0  # how many times as long as the others, unless a side is favored
STEP_MS = 5


def glances_forever(rng, favored=None):
    """Yields (side, start, end). With `favored`, that side gets three quarters of the looking."""
    # Such looking starts long before the decision does, so that it has that share from the first step.
    side, now = rng.choice(["left", "right"]), -20 * GLANCE_MS if favored else 0
    while True:
        length = rng.lognormvariate(math.log(GLANCE_MS), 0.5)
        if favored:
            length *= 1.5 if side == favored else 0.5
        elif side == "left":
            length *= LEFT_GLANCES
        end = now + STEP_MS * math.ceil(length / STEP_MS)
        if end > 0:
            yield side, max(now, 0), end
        side, now = "right" if side == "left" else "left", end


def decide(rng, left, right, discount, favored=None):
    """Returns the choice, the response time and the glances."""
    gaze, glances, evidence = glances_forever(rng, favored), [], LEAN
    spread = NOISE * math.sqrt(STEP_MS / 1000)
    for side, start, end in gaze:
        glances.append((side, start, end))
        value = left - discount * right if side == "left" else discount * left - right
        drift = DRIFT * value + (BONUS if side == "left" else -BONUS)
        for now in range(start, end, STEP_MS):
            before = 1 - abs(evidence)
            evidence += rng.gauss(drift * STEP_MS / 1000, spread)
            after = 1 - abs(evidence)

            # The evidence may have touched the threshold in the middle of the step.
            if after <= 0 or rng.random() < math.exp(-2 * before * after / spread**2):
                time = round(now + STEP_MS / 2 + DELAY_MS + rng.triangular(-100, 100))
                while glances[-1][2] < time:
                    glances.append(next(gaze))
                return "left" if evidence > 0 else "right", time, glances


def ratings(rng):
    return rng.randint(*RATINGS), rng.randint(*RATINGS)


def true_sway(discount, decisions):
    """Returns the percentage points that three quarters of the looking adds, to each side in turn."""
    rng = random.Random(0)
    sides = ["left", "right"] * (decisions // 2)
    wins = sum(decide(rng, *ratings(rng), discount, side)[0] == side for side in sides)
    return 100 * wins / decisions - 50


def write(folder, participants, trials, discount):
    """Writes trials.csv and glances.csv. The camera loses about one trial in fifty."""
    rng = random.Random(1)
    os.makedirs(folder, exist_ok=True)
    with open(f"{folder}/trials.csv", "w") as rows, open(f"{folder}/glances.csv", "w") as looks:
        print("participant,trial,left_rating,right_rating,choice,rt_ms", file=rows)
        print("participant,trial,side,start_ms,end_ms", file=looks)
        for person in range(1, participants + 1):
            for trial in range(1, trials + 1):
                left, right = ratings(rng)
                choice, time, glances = decide(rng, left, right, discount)
                print(f"p{person:02},{trial},{left},{right},{choice},{time}", file=rows)
                if rng.random() >= 0.02:
                    for side, start, end in glances:
                        print(f"p{person:02},{trial},{side},{start},{min(end, time)}", file=looks)


if __name__ == "__main__":
    write(sys.argv[1], int(sys.argv[2]), int(sys.argv[3]), float(sys.argv[4]))
