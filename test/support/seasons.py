"""Seasons for the scripts to find saved."""


def oak_season(frame, hunts, wrong_pecks=0):
    """A save of tree 7. In each hunt, the larvae lasted from 1 to 11 seconds, and one was missed."""
    hunt = {"survival": [1000 * n for n in range(1, 12)] + [30000], "wrong_pecks": wrong_pecks}
    return {"wood": "oak", "frame": frame, "seed": 7, "records": [hunt] * hunts}
