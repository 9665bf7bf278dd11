// About 200 abbreviations and 200 groups of sound-alikes, as a voice tool's user might have.

const abbreviation_text = """
  abs absolute, acc accumulator, ack acknowledge, addr address, agg aggregate, alg algorithm,
  alloc allocate, alt alternate, app application, arch architecture, arg argument, args arguments,
  arr array, asm assembly, assoc associate, async asynchronous, attr attribute, attrs attributes,
  auth authentication, aux auxiliary, avg average, bg background, bin binary, blk block,
  bool boolean, btn button, buf buffer, calc calculate, cap capacity, cb callback, cert certificate,
  cfg config, ch channel, ch character, char character, chk check, clk clock, cls class,
  cmd command, cmp compare, cnt count, col column, col color, cond condition, conf configuration,
  conn connection, const constant, conv convert, coord coordinate, cpy copy, ctl control,
  ctor constructor, ctr counter, ctrl control, ctx context, cur current, db database, dbg debug,
  dec decimal, dec decrement, decl declaration, def definition, def default, del delete,
  dep dependency, desc descriptor, desc description, dest destination, dev device, diag diagnostic,
  dict dictionary, diff difference, dim dimension, dir directory, dir direction, div divide,
  doc document, drv driver, dst destination, dtor destructor, dup duplicate, dyn dynamic,
  elem element, elt element, enc encode, enum enumeration, env environment, eof end of file,
  eol end of line, eq equal, err error, eval evaluate, evt event, exec execute, expr expression,
  ext extension, fd file descriptor, fmt format, fn function, fp floating point, freq frequency,
  fs file system, func function, fwd forward, gc garbage collector, gen generate, grp group,
  hdr header, hex hexadecimal, hw hardware, i18n internationalization, id identifier, idx index,
  img image, imm immediate, impl implementation, inc increment, info information, init initialize,
  inst instruction, instr instruction, int integer, io input output, iter iterator,
  l10n localization, lang language, len length, lhs left hand side, lib library, loc location,
  lst list, lvl level, max maximum, mem memory, mgr manager, min minimum, misc miscellaneous,
  mod module, msg message, msk mask, mul multiply, mut mutable, neg negative, net network,
  ns namespace, num number, obj object, op operation, ops operations, opt option, orig original,
  os operating system, param parameter, params parameters, perm permission, pkg package, pkt packet,
  pos position, pred predicate, prev previous, priv private, proc process, prop property,
  proto protocol, ptr pointer, pub public, qty quantity, rand random, recv receive, ref reference,
  reg register, req request, res result, res resource, resp response, ret return,
  rhs right hand side, rx receive, sec second, sec security, sel select, sem semaphore,
  seq sequence, sig signal, sig signature, sock socket, spec specification, sqrt square root,
  src source, stat status, std standard, stmt statement, str string, sym symbol, sync synchronize,
  sys system, sz size, tbl table, temp temporary, tmp temporary, tok token, tx transmit, txt text,
  usr user, util utility, val value, var variable, vec vector, ver version, win window
  """

const sound_alike_text = """
  add ad, air heir, aisle isle, all awl, allowed aloud, alter altar, arc ark, ate eight, aught ought,
  bail bale, ball bawl, band banned, bare bear, base bass, be bee, beat beet, bell belle,
  berry bury, bin been, bite byte, bites bytes, blew blue, block bloc, board bored, bold bowled,
  born borne, brake break, bread bred, build billed, but butt, buy by bye, cache cash, cannon canon,
  capital capitol, cast caste, ceiling sealing, cell sell, cent sent scent, cereal serial,
  cheap cheep, check cheque, choose chews, chord cord, cite sight site, clause claws, click clique,
  close clothes, coarse course, complement compliment, core corps, council counsel, cue queue,
  currant current, days daze, dear deer, dew due do, die dye, discreet discrete, done dun,
  draft draught, dual duel, earn urn, ewe you, eye aye, fair fare, faze phase, feat feet, find fined,
  fir fur, flea flee, flew flu, flex flecks, flour flower, for four fore, foreword forward,
  forth fourth, foul fowl, franc frank, freeze frees, gait gate, grate great, groan grown,
  guessed guest, hair hare, hall haul, halve have, heal heel, hear here, heard herd, hi high,
  higher hire, him hymn, hoard horde, hole whole, hour our, idle idol, in inn, jeans genes, key quay,
  kernel colonel, knead need, knew new, knight night, knot not, know no, knows nose, lain lane,
  lead led, leak leek, leased least, lessen lesson, links lynx, load lode, loan lone, lo low,
  locks lox, made maid, mail male, main mane, manner manor, mark marc, meat meet, medal metal,
  might mite, mind mined, miner minor, missed mist, mode mowed, morning mourning, naval navel,
  none nun, oar or ore, one won, overdo overdue, packed pact, pail pale, pain pane, pair pare pear,
  passed past, patience patients, pause paws, peace piece, peak peek, peer pier, plain plane,
  pole poll, pore pour, pray prey, presence presents, principal principle, profit prophet,
  rain reign rein, raise rays, rap wrap, read reed, real reel, rest wrest, right write rite,
  ring wring, road rode, role roll, root route, rose rows, row roe, sail sale, scene seen, sea see,
  seam seem, seas sees seize, sew so, shear sheer, shone shown, side sighed, sign sine, sink sync,
  size sighs, slay sleigh, soar sore, sole soul, some sum, son sun, stair stare, stake steak,
  stationary stationery, steal steel, step steppe, straight strait, suite sweet, symbol cymbal,
  tail tale, team teem, tear tier, their there, threw through, throne thrown, tic tick, tide tied,
  time thyme, to too two, toe tow, vain vein, vary very, wade weighed, waist waste, wait weight,
  way weigh, weak week, wear where, weather whether, which witch, wood would
  """

fn entries(text: Str) -> List<List<Text>> {
  text.split(',').map(entry => entry.words().map(word => copy word))
}

pub fn abbreviations() -> List<(Text, Text)> {
  entries(abbreviation_text).map(words => (copy words[0], words[1..].join(" ")))
}

pub fn sound_alikes() -> List<List<Text>> { entries(sound_alike_text) }
