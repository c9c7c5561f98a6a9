// The people of the village, and the few notes that each of them knows.
import json { Json }

import ./tune { Note }

pub table Singer | title: Str | first: Note | second: Note | third: Note? {
  ada            | "Ada"      | :doh        | :mi          | none
  bram           | "Bram"     | :doh        | :re          | none
  cleo           | "Cleo"     | :re         | :mi          | none
  dov            | "Dov"      | :mi         | :sol         | none
  edie           | "Edie"     | :fa         | :la          | none
  finn           | "Finn"     | :sol        | :la          | none
  greta          | "Greta"    | :re         | :fa          | none
  hugo           | "Hugo"     | :doh        | :sol         | none
  ivy            | "Ivy"      | :la         | :ti          | :high_doh
  jun            | "Jun"      | :sol        | :ti          | none
  kit            | "Kit"      | :mi         | :fa          | :ti
  lark           | "Lark"     | :re         | :la          | :high_doh
}

pub Singer is Json

claim every singer: Singer { 2 <= Note.all.count(note => singer.knows(note)) <= 3 }

// Any note can be sung twice running, since two people know it.
claim every note: Note { Singer.all.count(singer => singer.knows(note)) >= 2 }

pub fn Singer.knows(self, note: Note) -> Bool {
  note == @first or note == @second or note == @third
}

pub fn Singer.notes(self) -> List<Note> { Note.all.filter(note => @knows(note)) }
