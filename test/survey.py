"""Enters members, finds and chronologies, for the scripts beside this file."""
import os
import subprocess

from client import ADMIN_TOKEN, call


def add_member(role):
    """Returns their token."""
    account = call("POST", "/accounts", {"name": role, "role": role}, ADMIN_TOKEN)
    return call("POST", f"/accounts/{account['id']}/token", token=ADMIN_TOKEN)["token"]


def run_sql(statements, rows=""):
    command = ["psql", "-qX", os.environ["DATABASE_URL"], "-c", statements]
    subprocess.run(command, input=rows, text=True, check=True)


def load_sites(style_count, styles_by_site):
    """Adds a find of each style that's listed for a site. Both are numbered from 1.

    It goes by psql, for surveys that are too large to enter through the API.
    """
    site_count = len(styles_by_site)
    finds = (f"{site}\t{id}\t1\t\n" for site, styles in styles_by_site.items() for id in styles)

    # Checking each find's keys would take most of a script's time.
    statements = f"""
        insert into style (name) select 'Style ' || n from generate_series(1, {style_count}) n;
        insert into site (name, cell_row, cell_column, latitude, longitude, notes)
          select 'Site ' || n, -163, -1580, -8.13, -78.99, ''
          from generate_series(1, {site_count}) n;
        alter table find drop constraint find_site_id_fkey, drop constraint find_style_id_fkey,
          drop constraint find_recorded_by_fkey;
        copy find (site_id, style_id, recorded_by, notes) from stdin;
        analyze style, site, find
        """
    run_sql(statements, "".join(finds))


def span(first, last):
    return {"first": first, "last": last}


def publish(name, chronologies):
    """Each is a list of spans, for the styles from 1 on. Returns their ids."""
    author, ids = add_member("researcher"), []
    for n, spans in enumerate(chronologies):
        styles = [{"style_id": id, "years": years} for id, years in enumerate(spans, 1)]
        body = {"name": f"{name} {n}", "styles": styles}
        ids.append(call("POST", "/chronologies", body, author)["id"])
    return ids


def choosing(ids):
    """Returns the query that compares those chronologies."""
    return "&".join(f"chronology={id}" for id in ids)


def years_in(spans):
    return {year for one in spans for year in range(one["first"], one["last"] + 1)} - {0}
