"""Writes the three files that the program is given, for the scripts beside this file."""
import os


def write_books(clients, campaigns, reports=()):
    """Makes the folder `books`. Each argument gives one file's lines, after its header."""
    os.mkdir("books")
    write_csv("clients.csv", "client,budget,first_day,last_day,time_zone,step", clients)
    write_csv("campaigns.csv", "client,campaign,share,schedule,first_day,last_day", campaigns)
    write_csv("reports.csv", "client,campaign,as_of,spent", reports)


def write_csv(name, header, lines):
    with open(f"books/{name}", "w") as file:
        file.write(f"{header}\n")
        file.writelines(f"{line}\n" for line in lines)
