"""Writes the files marks, table and names in the working folder: the load that README.md times.

    python3 make_load.py [NAME_COUNT [english | syllables | uniform]]
"""
import random
import string
import sys

TABLE = """a á à ä а 4,b 6 ь ḃ ƅ lo,c с ç ć č ċ,d cl ԁ ď đ ḍ,e е é è ë 3,f ƒ ḟ ғ ẝ ph,g 9 q ğ ġ ǵ,\
h һ ĥ ħ ḥ ln,i 1 l í ì і,j ј ĵ ǰ ɉ ʝ,k к ķ ḳ ƙ lc,l 1 ł ĺ ļ ӏ,m rn nn м ṃ ṁ,n п ñ ń ņ ri,\
o 0 о ó ö ο,p р ρ ṗ ṕ þ,q ԛ 9 ɋ ʠ գ,r г ŕ ř ŗ ṛ,s 5 ѕ ś š ş,t 7 т ť ţ ṭ,u v ú ù ü υ,v ν ѵ ṿ ṽ ʋ,\
w vv ԝ ŵ ẁ ш,x х ẋ ẍ χ ҳ,y у ý ÿ ŷ γ,z 2 ź ż ž ʐ"""
GROUPS = [line.split() for line in TABLE.split(",")]
SIMILAR = {group[0]: group[1:] for group in GROUPS}
ENDINGS = [".com"] * 6 + [".net", ".org", ".co.uk", ".co.uk", ".de", ".info"]
FREQUENCIES = [82, 15, 28, 43, 127, 22, 20, 61, 70, 2, 8, 40, 24, 67, 75, 19, 1, 60, 63, 91, 28, 10,
               24, 2, 20, 1]


def make_letters(style, count):
    if style == "syllables":
        syllables = [first + vowel for first in "bcdfghklmnprstvwz" for vowel in "aeiou"]
        return "".join(random.choices(syllables, k=count // 2))
    weights = FREQUENCIES if style == "english" else None
    return "".join(random.choices(string.ascii_lowercase, weights, k=count))


def pick(letters, size):
    start = int(random.random() * (len(letters) - size))
    return letters[start:start + size]


def make_slip(word):
    at = random.randrange(len(word))
    before, letter, after = word[:at], word[at], word[at + 1:]
    return random.choice([
        before + after[:1] + letter + after[1:],
        before + after,
        before + letter + letter + after,
        before + random.choice(SIMILAR.get(letter, [letter])) + after,
    ])


def make_label(letters, marks):
    kind = random.random()
    if kind < 0.009:
        label = random.choice(marks)
        for _ in range(random.choice([0, 1, 1, 1, 1, 2, 2, 2, 2, 2])):
            label = make_slip(label)
        return label
    label = pick(letters, int(random.triangular(6, 26, 10)))
    if kind > 0.25:
        return label
    at = random.randrange(1, len(label) - 1)
    odd_one = random.choice("áéñöüаеоß中" if kind < 0.021 else "-----0123456789")
    return label[:at] + odd_one + label[at + 1:]


def main(name_count="30000000", style="english"):
    random.seed(1)
    letters = make_letters(style, 1_000_000)
    marks = {}
    while len(marks) < 20_000:
        marks[pick(letters, random.randint(3, 20))] = None
    marks, letters = list(marks), make_letters(style, 30_000_000)
    for path, lines in [("marks", marks), ("table", TABLE.split(","))]:
        with open(path, "w", encoding="utf-8") as file:
            file.writelines(line + "\n" for line in lines)
    with open("names", "w", encoding="utf-8") as file:
        for _ in range(int(name_count)):
            label = make_label(letters, marks)
            if not label.isascii():
                label = "xn--" + label.encode("punycode").decode()
            file.write(label + random.choice(ENDINGS) + "\n")


main(*sys.argv[1:])
