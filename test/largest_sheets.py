#!/usr/bin/env python3
"""Reads and answers the sheets of full hotels, each in a shape that makes one part of that costly."""
from support.hotels import CODES, DETAILS, KING, add_hotel_of_many_listings, answer, counts, own_beds, read_sheet
from support.service import server, skip_without_psql


def in_twos(ids):
    return [ids[at : at + 2] for at in range(0, len(ids), 2)]


def check_one_group():
    ids = add_hotel_of_many_listings([KING] * CODES)
    sheet = read_sheet(ids[0])
    assert sheet["doubtful_pairs"] == CODES * (CODES - 1) // 2
    assert [one["room_types"] for one in sheet["suggestions"]] == [ids]
    assert answer(sheet, [], keep_rest_apart=True, status=409)["code"] == "too_many_pairs"
    assert counts(answer(sheet, [ids], keep_rest_apart=True)) == (CODES - 1, 0, 0)
    assert len(read_sheet(ids[0])["room_types"]) == 1


def check_longest_answer():
    ids = add_hotel_of_many_listings([own_beds(n // 2) for n in range(CODES)])
    sheet = read_sheet(ids[0])
    assert [one["room_types"] for one in sheet["suggestions"]] == in_twos(ids)
    report = answer(sheet, in_twos(ids), keep_rest_apart=True, accept=DETAILS, overrule=True)
    assert counts(report) == (CODES // 2, 0, 0)


def check_most_groups_kept_apart():
    ids = add_hotel_of_many_listings([KING] * CODES)
    groups = [ids[n::45] for n in range(45)]
    assert counts(answer(read_sheet(ids[0]), groups, keep_rest_apart=True)) == (CODES - 45, 990, 0)
    assert counts(answer(read_sheet(ids[0]), [ids[:45]], keep_rest_apart=True, overrule=True)) == (44, 0, 0)


skip_without_psql()
with server():
    check_most_groups_kept_apart()
    check_one_group()
    check_longest_answer()
